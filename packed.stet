// A list of symbols that takes 16 bits for each, if that's enough.

import ./rules { Symbol }

pub type Packed = narrow(List<u16>) | wide(List<Symbol>)

pub spec fn Packed.items(self) -> [Symbol] {
  match self {
    :narrow(symbols) => symbols.map(symbol => Symbol(symbol))
    :wide(symbols) => symbols
  }
}

pub fn Packed.of(symbols: [Symbol], symbol_count: Int) -> Packed {
  proved require every symbol in symbols { symbol < symbol_count }
  claim result.items() == symbols

  if symbol_count <= 1 << 16 { :narrow(narrowed(symbols)) } else { :wide(symbols.list()) }
}

simd fn narrowed(symbols: [Symbol]) -> List<u16> {
  proved require every symbol in symbols { symbol < 1 << 16 }

  symbols.map(symbol => u16(symbol))
}

pub inline fn Packed.size(self) -> Size {
  claim result == @items().size

  match self {
    :narrow(symbols) => symbols.size
    :wide(symbols) => symbols.size
  }
}

pub inline fn Packed.get(self, index: Int) -> Symbol {
  claim 0 <= index < @items().size and result == @items()[index]

  match self {
    :narrow(symbols) => symbols[index]
    :wide(symbols) => symbols[index]
  }
}

pub inline fn Packed.get_two(self, index: Int) -> (Symbol, Symbol) {
  claim 0 <= index < @items().size - 1 and result == (@items()[index], @items()[index + 1])

  match self {
    :narrow(symbols) => (symbols[index], symbols[index + 1])
    :wide(symbols) => (symbols[index], symbols[index + 1])
  }
}

// Calls `visit` with each index and symbol in a range until it returns false, and returns where
// it stopped.
pub inline fn Packed.visit_while(self, from: Int, to: Int, visit: fn(Int, Symbol) -> Bool) -> Int {
  match self {
    :narrow(symbols) => {
      for index, symbol in symbols[from..to] {
        if not visit(from + index, symbol) { return from + index }
      }
    }
    :wide(symbols) => {
      for index, symbol in symbols[from..to] {
        if not visit(from + index, symbol) { return from + index }
      }
    }
  }

  to
}

// Fills `out` with the symbols from an index on.
pub simd fn Packed.copy_to(self, from: Size, edit out: [u64]) {
  proved require from + out.size <= @items().size
  claim every index, symbol in out { symbol == @items()[from + index] }

  match self {
    :narrow(symbols) => {
      for index, symbol in symbols[from..from + out.size] { out[index] = symbol }
    }
    :wide(symbols) => {
      for index, symbol in symbols[from..from + out.size] { out[index] = symbol }
    }
  }
}

pub inline fn Packed.prefetch(self, index: Int) {
  match self {
    :narrow(symbols) => symbols.prefetch(index)
    :wide(symbols) => symbols.prefetch(index)
  }
}
