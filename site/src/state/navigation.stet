// Which of the page's tabs is showing.

pub table Tab | label: Str {
  layout      | "Layout"
  dimensions  | "Dimensions"
  crew_sheet  | "Crew sheet"
}

pub var tab = Tab.layout

pub fn show(chosen: Tab) { @tab = chosen }
