// Groups the changed symbols by who owns them.
pub module

import smtp
import symbols/symbol { Symbol }

pub data OwnedSymbols { owner: smtp.Address, symbols: List<Symbol> }

// Ann@Example.com and ann@example.com are one person, who should get one mail.
pub fn owner_key(owner: smtp.Address) -> Text { owner.as_str().lower_ascii() }

// Code and claims both tell owners apart by their keys, so this says what a key may ignore.
pub proof fn keys_ignore_only_case(a: smtp.Address, b: smtp.Address) {
  claim (owner_key(a) == owner_key(b)) == differ_only_in_case(a.as_str(), b.as_str())
}

spec fn differ_only_in_case(a: [u8], b: [u8]) -> Bool {
  a.size == b.size and every at in 0..a.size {
    a[at] == b[at] or is_capital_of(a[at], b[at]) or is_capital_of(b[at], a[at])
  }
}

spec fn is_capital_of(capital: Int, small: Int) -> Bool {
  'A' <= capital <= 'Z' and small - 'a' == capital - 'A'
}

// The groups are in the order of their first symbols, whose spelling of the address they use.
pub fn group(symbols: [Symbol]) -> List<OwnedSymbols> {
  // Every owner has a group, and only one.
  claim every symbol in symbols {
    result.any(owned => owner_key(owned.owner) == owner_key(symbol.owner))
  }

  claim every i in 0..result.size {
    every j in i + 1..result.size { owner_key(result[i].owner) != owner_key(result[j].owner) }
  }

  // It has all of their symbols, and nobody else's.
  claim every owned in result {
    owned.symbols.size > 0
      and owned.symbols
        == symbols.filter(symbol => owner_key(symbol.owner) == owner_key(owned.owner))
  }

  // So the groups together have each symbol as often as it was given.
  claim every symbol in symbols {
    result.sum(owned => owned.symbols.count_of(symbol)) == symbols.count_of(symbol)
  }

  by_owner = symbols.group_by(symbol => owner_key(symbol.owner))
  by_owner.map((_, owned) => OwnedSymbols { owner: owned[0].owner, symbols: owned })
}
