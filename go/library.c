#include "lib/fabric_rt.c"
#include "lib/fabric_try.c"
