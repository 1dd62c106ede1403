// Scales are in dots per inch, and sizes in millimeters.

pub const millimeters_per_inch = 25.4
