// The names of the dealt nights, such as "Restless 417".

// `on_edge` is how many sleepers start one bump from waking.
pub table Kind | label: Str | par: Int | on_edge: Int {
  calm         | "Calm"     | 2        | 0
  restless     | "Restless" | 3        | 0
  rowdy        | "Rowdy"    | 4        | 1
}

pub const last_number = 9999

pub type Number = Int where 1 <= it <= last_number

pub data Deal { kind: Kind, number: Number }

// Scores and the kept night are saved under this.
pub fn Deal.title(self) -> Text { "{@kind.label} {@number}" }

pub fn Deal.link_name(self) -> Text { "{@kind.name}-{@number}" }

pub fn Deal.next(self) -> Deal {
  claim result.kind == @kind and result.number == if @number == 9999 { 1 } else { @number + 1 }

  Deal { ..self, number: @number % last_number + 1 }
}

// Reads plain digits, with no sign, point or spaces.
pub fn number_from(text: Str) -> Number? { Number.of(try text.bytes.parse_digits(10)) }

pub fn deal_titled(title: Str) -> Deal? {
  (label, some(digits)) = title.cut(' ') else return none
  Deal { kind: try Kind.all.first_where(it => it.label == label), number: try number_from(digits) }
}

pub fn deal_linked(name: Str) -> Deal? {
  (kind, some(digits)) = name.cut('-') else return none
  Deal { kind: try Kind.from_name(kind), number: try number_from(digits) }
}

// A title or a link leads back to its own night, so no two nights share one.
pub proof fn names_read_back(deal: Deal) {
  claim deal_titled(deal.title()) == deal
  claim deal_linked(deal.link_name()) == deal
}
