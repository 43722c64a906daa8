import json { Json }

// A density is in kilograms to the cubic meter.
pub table Water | label: Str | density: Int {
  fresh         | "Fresh"    | 1000
  brackish      | "Brackish" | 1012
  salt          | "Salt"     | 1025
}

pub Water is Json
