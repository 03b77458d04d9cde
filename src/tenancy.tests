test "the builders use each room as they planned" {
  tenants = founders()
  expect tenants.lodgings.size == 9 and tenants.lodgings.all(each => each.room == each.use.near)
}

test "newcomers choose among the rooms that survive" {
  var temple = Ruin.new()
  temple.move(:mason, :fallen(:gate))
  expect choose_rooms(temple, People.soldiers.wants(), []) == [
    Lodging { room: :hall, use: :guardroom },
    Lodging { room: :treasury, use: :prison },
    Lodging { room: :gate, use: :beacon },
  ]
}

test "tenants flee when their chief room falls in, and rain washes out their traces" {
  var site = Site.new(), tenants = founders()
  site.wait_until(150)
  site.move(:jar, :fallen(:sanctum), :pried)
  tenants.turn_over(edit site)
  tenants.move_in(edit site)
  expect tenants.people == :wayfarers and tenants.lodgings.is_empty()
  expect Room.all.filter(room => tenants.remnants.all(each => each.room != room)) == [:sanctum]
}

test "tenants give up a lesser room, and stay until their time is up" {
  var site = Site.new(), tenants = founders()
  site.wait_until(150)
  site.move(:reed, :fallen(:library), :pried)
  tenants.turn_over(edit site)
  tenants.move_in(edit site)
  expect tenants.people == :priests and tenants.use_of(:library) is none

  site.wait_until(250)
  tenants.turn_over(edit site)
  expect tenants.people == :soldiers
}
