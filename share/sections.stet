// What a section is, and how much of the avenue it takes up.
import json { Json }

// The largest schools have about half this many.
pub const max_sections = 100

pub type Meters = Decimal(2)

// Distances are worked out in whole centimeters, so that no sum is ever rounded.
pub type Centimeters = Int

// A form shows the message that follows each `where`.
pub type Name = Text
  where not it.is_blank() and it.char_count() <= 60, "Enter a name of up to 60 characters."

pub type Headcount = Int where 1 <= it <= 2_000, "Enter from 1 to 2,000 people."
pub type RowWidth = Int where 1 <= it <= 40, "A row holds from 1 to 40 people."
pub type Spacing = Meters where 0.5 <= it <= 20, "Enter from 0.5 to 20 meters."
pub type FloatLength = Meters where 1 <= it <= 200, "Enter from 1 to 200 meters."
pub type PerformanceSeconds = Int where 0 <= it <= 300, "Enter from 0 to 300 seconds."

// The lengths that those limits allow.
pub const max_length = 4_000_000
pub type Length = Centimeters where 50 <= it <= max_length

// `spacing` is the distance from one row to the next.
pub data Rows { headcount: Headcount, width: RowWidth, spacing: Spacing }

pub fn Rows.count(self) -> Headcount {
  claim never panics

  // Everyone has a place in a row, and no row is empty.
  claim (result - 1) * @width < @headcount <= result * @width

  @headcount.ceil_div(@width)
}

pub type Formation = dancers(Rows) | drummers(Rows) | float(FloatLength)

pub fn Formation.length(self) -> Length {
  claim never panics
  claim match self {
    :dancers(rows) | :drummers(rows) => result == rows.count() * rows.spacing.units
    :float(meters) => result == meters.units
  }

  match self {
    :dancers(rows) | :drummers(rows) => rows.count() * rows.spacing.units
    :float(meters) => meters.units
  }
}

pub fn Formation.rows(self) -> Rows? {
  match self {
    :dancers(rows) | :drummers(rows) => rows
    :float(_) => none
  }
}

// The color that a section is drawn in.
pub type Color = pink | red | orange | gold | green | turquoise | blue | violet | white

// This is all that a leader enters, so the page gets and sends it whole. Who leads a section, and
// its place in the order, are saved apart from it.
pub data Section {
  name: Name,
  color: Color = :pink,
  formation: Formation,
  performance: PerformanceSeconds = 0,  // at each booth, where 0 means that it doesn't perform
}

pub Section is Json

pub fn Section.length(self) -> Length {
  // The rules and the other claims measure a section by this, so they'd share a slip in it.
  claim match @formation {
    :dancers(rows) | :drummers(rows) =>
      result == rows.headcount.ceil_div(rows.width) * rows.spacing.units
    :float(meters) => result == meters.units
  }

  @formation.length()
}

pub fn Section.headcount(self) -> Int { @formation.rows()?.headcount else 0 }
pub fn Section.is_drummers(self) -> Bool { @formation is :drummers(_) }

pub type Kind = dancers | drummers | float

pub fn Section.kind(self) -> Kind {
  // The rules tell kinds apart by this, so they'd share a slip in it.
  claim (result == :drummers) == (@formation is :drummers(_))
  claim (result == :float) == (@formation is :float(_))

  match @formation {
    :dancers(_) => :dancers
    :drummers(_) => :drummers
    :float(_) => :float
  }
}

// Whether an approval that was given to one section stands for the other too.
pub fn Section.marches_like(self, other: Section) -> Bool {
  @length() == other.length() and @kind() == other.kind() and @performance == other.performance
}
