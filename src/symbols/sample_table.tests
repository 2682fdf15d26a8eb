// What the tests' symbol tables start with.
pub module

// The columns that every table has. A test adds any others, as in "{header},row_axis".
pub const header = "name,address,type,order,factor,offset,units,axes,owner"
