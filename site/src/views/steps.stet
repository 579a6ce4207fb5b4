// Which part of the form is open.

pub table Step | title: Str {
  docket       | "Docket"
  sheet        | "Cutting sheet"
  tickets      | "Tickets"
  yields       | "Yield table"
  past         | "Past weeks"
}

pub var current = Step.tickets

pub fn open(step: Step) { @current = step }
