// The three kinds of coral, and what each can tolerate.

pub type Percent = Int where 0 <= it <= 100

// Light is a share of the full sun, and surf a share of the open ocean's waves.
pub data Conditions { light: Percent, surf: Percent }

// Each range includes both of its ends. `lime` is what one cell of skeleton costs.
pub table Kind | label: Str  | light: (Int, Int) | surf: (Int, Int) | lime: Size {
  branching    | "Branching" | (50, 100)         | (35, 100)        | 2
  domed        | "Domed"     | (32, 100)         | (0, 50)          | 3
  plate        | "Plate"     | (15, 55)          | (0, 30)          | 1
}

// The lime would still add up if a kind could build for nothing.
claim every kind: Kind { kind.lime > 0 }

pub fn Kind.tolerates(self, conditions: Conditions) -> Bool {
  @light.0 <= conditions.light <= @light.1 and @surf.0 <= conditions.surf <= @surf.1
}

fn kinds_for(light: Percent, surf: Percent) -> List<Kind> {
  Kind.all.filter(kind => kind.tolerates(Conditions { light, surf }))
}

expect kinds_for(90, 90) == [:branching]
expect kinds_for(90, 10) == [:domed]
expect kinds_for(15, 30) == [:plate]
expect kinds_for(15, 31) == []
expect kinds_for(14, 0) == []

// The proof about settling takes the table as given, so this holds each of its limits in place.
test "each kind tolerates its own range of light and surf, up to both ends" {
  (light, surf) = (each(0..=100), each(0, 30, 31, 34, 35, 50, 51, 100))
  kinds = kinds_for(light, surf)
  expect kinds.has(:branching) == (light >= 50 and surf >= 35)
  expect kinds.has(:domed) == (light >= 32 and surf <= 50)
  expect kinds.has(:plate) == (15 <= light <= 55 and surf <= 30)
}
