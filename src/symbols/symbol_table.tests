import smtp
import decoding/element { ElementType, Encoding }
import decoding/exact { Exact }
import decoding/scaling { Scaling }
import ./symbol { Shape }

fn symbol_at(address: Size, element: ElementType, shape: Shape = :scalar) -> Symbol {
  Symbol {
    name: "s{address}",
    address,
    encoding: Encoding { element, order: :little },
    shape,
    scaling: Scaling.of(Exact.of_int(1), Exact.of_int(0)) else panic("1 isn't zero"),
    units: "",
    owner: smtp.Address.parse("ann@example.com") else panic("that's an address"),
  }
}

test "symbols that only touch are accepted, and put in order" {
  symbols = SymbolTable.of([symbol_at(4, :u8), symbol_at(0, :f32), symbol_at(5, :u16)]).symbols
  expect symbols.map(symbol => symbol.address) == [0, 4, 5]
}

test "a symbol on a map's last byte is refused, and both are named" {
  _ = SymbolTable.of([
    symbol_at(23, :u8),
    symbol_at(40, :u8),
    symbol_at(0, :u16, :map(3, 4)),
  ]) catch e {
    expect "{e}" == "s0 (0x00000000-0x00000017) overlaps s23 (0x00000017)"
    return
  }

  expect false
}

type Address = Int where 0 <= it < 40
type Points = Int where 1 <= it <= 3

test "agrees with counting the symbols on each byte" (
  entries: List<(Address, ElementType, Points)>,
) {
  var counts = List.filled(64, 0)
  for (address, element, points) in entries {
    for at in address..address + element.size * points { counts[at] += 1 }
  }

  var symbols =
    entries.map(((address, element, points)) => symbol_at(address, element, :curve(points)))
  for at in 0..symbols.size { symbols[at].name = "s{at}" }
  if counts.any(count => count > 1) {
    expect SymbolTable.of(symbols) fails Overlap { .. }
  } else {
    symbol_table = SymbolTable.of(symbols)
    for address, count in counts { expect symbol_table.describes(address) == (count == 1) }
  }
}
