// Prints the lookup sheets for a walks file.
import ./district { compile }
import ./listing { Listing }
import ./lookup_sheet
import ./passes { printout }

// The full sheet for the first pass, with a rack of nine slots.
pub fn first_sheet(walks: Str) -> Text {
  district = compile(walks)
  lookup_sheet.printout(Listing(district), district.plan_for(9), 0)
}

// The lookup sheet for each pass, as --short prints it.
pub fn short_sheets(walks: Str, rack: Int) -> List<Text> {
  district = compile(walks)
  pages = printout(district, district.plan_for(rack), is_short: true).split_text("Lookup sheet\n")
  pages.list()[1..].map(page => page.cut_text("\n\n").0.lines().map(line => line[2..]).join("\n"))
}
