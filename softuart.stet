// Sixteen serial ports in software.

pub module

import ./src/format

pub type Format = format.Format
