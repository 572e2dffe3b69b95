// Turns a weather satellite's noisy bit stream back into scan lines.

pub module
