// Which curves a symbol may name as its axes.
pub module

import ./symbol { Direction, Symbol, axis_size }

pub type AxisFault =
  | for_scalar
  | for_columns_of_curve
  | missing
  | not_a_curve
  | has_an_axis
  | wrong_size(points: Int, needed: Int)

pub data BadAxis { symbol: Text, direction: Direction, axis: Text, fault: AxisFault }

pub BadAxis is Shown {
  fn text(self) -> Text {
    reason: Text = match @fault {
      :for_scalar => "a scalar has no axes"
      :for_columns_of_curve => "a curve has only a row_axis"
      :missing => "no symbol has that name"
      :not_a_curve => "that isn't a curve"
      :has_an_axis => "that names an axis itself"
      :wrong_size(points, needed) =>
        "that has {points.with_noun("point", "points")}, and needs {needed.with_commas()}"
    }

    "{@symbol} can't have {@axis} as its {@direction}_axis: {reason}"
  }
}

// Whether `axis` may give the symbol its breakpoints in this direction.
pub spec fn can_label(axis: Symbol, symbol: Symbol, direction: Direction) -> Bool {
  axis.row_axis is none
    and axis.column_axis is none
    and axis.shape is :curve(points)
    and match symbol.shape {
      :scalar => false
      :curve(labeled) => direction is :row and points == labeled
      :map(rows, columns) => points == if direction is :row { rows } else { columns }
    }
}

// `named` is the symbol that has the axis's name, if there is one.
internal fn axis_fault(symbol: Symbol, direction: Direction, named: read Symbol?) -> AxisFault? {
  claim (result is none) == (named is some(found) and can_label(found, symbol, direction))

  if symbol.shape is :scalar { return :for_scalar }
  needed = axis_size(symbol.shape, direction) else return :for_columns_of_curve
  axis = named else return :missing
  :curve(points) = axis.shape else return :not_a_curve
  if axis.row_axis is not none or axis.column_axis is not none { return :has_an_axis }
  if points != needed { :wrong_size(points, needed) } else { none }
}
