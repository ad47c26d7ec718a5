// A vet's invoice, as the reviewer has classified it.
import json { Json }
import time { Date }
import ./category { Category }
import ./money { Amount }

// What was charged for, and what the reviewer has decided about it.
pub data Item {
  treated: Date,
  description: Text,
  charge: Amount,
  category: Category? = none,  // It's none until the line is classified.
  is_preexisting: Bool = false,
}

pub type LineNumber = Int where it >= 1

// A line keeps its number wherever it's moved.
pub data Line { number: LineNumber, item: Item }

// The lines are in their order on the screen.
pub type Invoice { pub title: Text, pub readonly lines: List<Line> = [] }
  // allow(slow-guard): even a long hospital stay has only some hundreds of lines.
  claim every i in 0..@lines.size {
    every j in 0..i { @lines[i].number != @lines[j].number }
  },
    "has two lines with the same number"

pub Item is Json
pub Line is Json
pub Invoice is Json
