import ./table_file

const header = "name,axes,row_axis,column_axis,address,type,order,factor,offset,units,owner\n"

// Each row has a name, a shape and two axes.
fn table_text(rows: [Text]) -> Text {
  var text = copy header
  for at, row in rows { text.add("{row},{at * 100},u8,,,,,a@b.c\n") }
  text
}

fn refusal(row: Str) -> Text {
  rows: List<Text> = ["speed,4,,", "boost,4,speed,", row, "load,3,,", "idle,,,", "strip,1x4,,"]
  _ = table_file.parse(table_text(rows)) catch e { return "{e}" }
  "accepted"
}

test refusal {
  "s,3x4,load,speed"  => "accepted"
  "s,4x4,speed,speed" => "accepted"
  "s,9x4,,speed"      => "accepted"
  "s,3,load,"         => "accepted"
  "s,3x4,speed,speed" => "s can't have speed as its row_axis: that has 4 points, and needs 3"
  "s,3x4,load,load"   => "s can't have load as its column_axis: that has 3 points, and needs 4"
  "s,5,speed,"        => "s can't have speed as its row_axis: that has 4 points, and needs 5"
  "s,4,Speed,"        => "s can't have Speed as its row_axis: no symbol has that name"
  "s,1,idle,"         => "s can't have idle as its row_axis: that isn't a curve"
  "s,4,strip,"        => "s can't have strip as its row_axis: that isn't a curve"
  "s,4,boost,"        => "s can't have boost as its row_axis: that names an axis itself"
  "s,4,s,"            => "s can't have s as its row_axis: that names an axis itself"
  "s,,speed,"         => "s can't have speed as its row_axis: a scalar has no axes"
  "s,,,speed"         => "s can't have speed as its column_axis: a scalar has no axes"
  "s,4,speed,speed"   => "s can't have speed as its column_axis: a curve has only a row_axis"
}
