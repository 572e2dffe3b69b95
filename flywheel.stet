// Turns a weather satellite's noisy bit stream back into scan lines.

pub module

import ./src/wire

// Returns the frame that the satellite sends for a scan line.
pub fn encode(line: [u8]) -> List<u8> { wire.encode(line) }
