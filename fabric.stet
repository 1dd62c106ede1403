// Finds the repeat in a scan of printed cloth, and cuts one seamless tile of it.

pub module
