// Pictures in plain characters: one room from the south, and the whole temple from above.
import ./history { Age }
import ./plan { Part, Room, Seat }
import ./prose { Page }
import ./ruin { Growth, Shelter }

type Canvas { rows: List<List<u8>> }

fn Canvas.put(edit self, x: Int, y: Int, text: Str) {
  for at, byte in text.bytes { @rows[y][x + at] = byte }
}

fn centered(text: Str, width: Int, fill: u8) -> Text {
  text.pad_start((width + text.size) / 2, fill).pad_end(width, fill)
}

table corner(part: Part) -> (Int, Int) {
  :west_pillar   => (3, 4)
  :middle_pillar => (20, 4)
  :east_pillar   => (37, 4)
  :west_slab     => (2, 3)
  :east_slab     => (25, 3)
  :crown         => (19, 2)
}

pub fn elevation(edit page: Page, age: Age, room: Room) {
  var canvas = Canvas { rows: List.filled(7, List.filled(50, u8(' '))) }
  canvas.put(0, 6, "\"".repeat(49))
  draw_fig(edit canvas, age.ruin.growth(room))
  for part in Part.all {
    seat = Seat { room, part }
    (x, y) = corner(part)
    figure = age.ruin.occupant(seat) else continue
    fill: u8 = if age.ruin.is_gripped(seat) { '%' } else { '=' }
    match part {
      :crown => canvas.put(x, y, "/{centered(figure.name, 9, ' ')}\\")
      :west_slab | :east_slab => canvas.put(x, y, "[{centered(" {figure.name} ", 20, fill)}]")
      :west_pillar | :middle_pillar | :east_pillar => {
        canvas.put(x, y, "|{centered(figure.name, 7, ' ')}|")
        canvas.put(x, y + 1, "|_______|")
      }
    }
  }

  // Rubble shows in the gaps. The list under the picture names all of it.
  for x in [12, 34, 17, 29].first_items(age.ruin.at(:fallen(room)).size) { canvas.put(x, 5, "[]") }
  for row in canvas.rows {
    if not row.trim().is_empty() { page.line("    {row.trim_end().utf8_lossy()}") }
  }
}

fn draw_fig(edit canvas: Canvas, growth: Growth) {
  match growth {
    :bare => {}
    :rootlets => canvas.put(13, 6, "~~~~~")
    :roots => {
      canvas.put(6, 6, "~".repeat(37))
      for (x, y, root) in [(14, 4, "(("), (14, 5, "))"), (32, 4, "))"), (32, 5, "((")] {
        canvas.put(x, y, root)
      }
    }
    :stump => {
      canvas.put(14, 5, "/_\\")
      canvas.put(10, 6, "~".repeat(11))
    }
    :trunk(grip) => {
      x = if grip == :east_slab { 31 } else { 14 }
      canvas.put(x - 7, 0, ".&&&%&&&&%&&&%&&.")
      canvas.put(x - 10, 1, "&&%&&&%&&\\&&&/&%&&&%&&&")
      for y in 2..5 { canvas.put(x, y, ")%(") }
      canvas.put(x, 5, "/%\\")
      canvas.put(x - 12, 6, "~".repeat(27))
    }
  }
}

table roof_mark(shelter: Shelter) -> Str {
  :roofed => "######"
  :half   => "###..."
  :open   => "......"
}

fn fig_mark(growth: Growth) -> Text {
  match growth {
    :bare => ""
    :rootlets => "rootlets"
    :roots => "roots"
    :trunk(_) => "TRUNK"
    :stump => "stump"
  }
}

pub fn map(edit page: Page, age: Age, here: Room) {
  wall = "+------------------".repeat(3) + "+"
  page.line("Year {age.year}, in the time of the {age.tenants.people.title}")
  page.line(wall)
  for rooms in Room.all.chunks(3) {
    cells(edit page, rooms.map(room => "{room.title}{if room == here { " (you)" } else { "" }}"))
    cells(
      edit page,
      rooms.map(room => "{roof_mark(age.ruin.shelter(room))} {fig_mark(age.ruin.growth(room))}"),
    )
    cells(edit page, rooms.map(room => copy (age.tenants.use_of(room)?.title else "")))
    page.line(wall)
  }

  page.line("North is up. # is roof, and . is sky.")
}

fn cells(edit page: Page, texts: [Text]) {
  page.line("| {texts.map(text => text.pad_end(17)).join("| ")}|")
}
