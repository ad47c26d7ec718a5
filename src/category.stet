// The kinds of charge that a policy tells apart.
import json { Json }

pub table Category | title: Str | phrase: Str {
  injury           | "Injury"   | "injury care"
  illness          | "Illness"  | "illness care"
  dental           | "Dental"   | "dental care"
  routine          | "Routine"  | "routine care"
  food             | "Food"     | "food"
  other            | "Other"    | "other items"
}

pub Category is Json
