// Reduces an endless series to the first, last, lowest and highest point in each chart column, so
// that spikes and gaps survive at any length.

pub module

import ./column

pub type Value = column.Value

pub type Time = column.Time

pub type Point = column.Point
pub type Column = column.Column
