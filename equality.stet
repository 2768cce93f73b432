// The terms in which claims speak of a caller's equality test.

// What an equality test has to obey: it's reflexive, symmetric and transitive.
pub spec fn is_equivalence<T>(same: fn(T, T) -> Bool) -> Bool {
  (every a: T { same(a, a) })
    and (every a: T {
      every b: T { same(a, b) == same(b, a) }
    })
    and every a: T {
      every b: T {
        every c: T {
          if same(a, b) and same(b, c) { same(a, c) }
        }
      }
    }
}

// A test that tells all values apart, as `==` does for integers.
pub spec fn is_exact<T>(same: fn(T, T) -> Bool) -> Bool {
  every a: T {
    every b: T { same(a, b) == identical(a, b) }
  }
}
