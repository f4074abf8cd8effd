import ./fixtures { cell, ice_with_bridges, ice_with_crack }

fn open_rows(glacier: Ice) -> List<Int> {
  List.filled_by(grid.rows, row => row).filter(row => glacier.is_open(cell(50, row)))
}

test "traffic wears a bridge until a probe finds it weak, and then until it drops" {
  var glacier = ice_with_crack(50, 30, 60, 3000)
  glacier.tread(cell(50, 45), 800)
  expect glacier.is_sound(cell(50, 45))
  glacier.tread(cell(50, 45), 1)
  expect not glacier.is_sound(cell(50, 45)) and glacier.is_sound(cell(50, 46))
  glacier.tread(cell(50, 45), 2198)
  expect open_rows(glacier) == []
  glacier.tread(cell(50, 45), 1)
  expect glacier.is_open(cell(50, 45))
}

test "a tear runs further through thin bridges, and stops at the crack's end" {
  var thick = ice_with_crack(50, 30, 60, 11_000), thin = ice_with_crack(50, 43, 60, 100)
  for _ in 0..6 { thick.tread(cell(50, 45), 2000) }
  thin.tread(cell(50, 45), 100)
  expect open_rows(thick) == [43, 44, 45, 46, 47]
  expect open_rows(thin) == [43, 44, 45, 46, 47, 48, 49, 50, 51, 52]
}

test "a tear takes sound bridges too, but never crosses to another crack" {
  var glacier = ice_with_bridges([cell(50, 44), cell(50, 45), cell(54, 46), cell(54, 47)], sound)
  glacier.tread(cell(50, 45), sound - 1)
  expect glacier.is_sound(cell(50, 44))
  glacier.tread(cell(50, 45), 1)
  expect open_rows(glacier) == [44, 45]
  expect glacier.thickness(cell(54, 46)) == sound
}

test "drift fills a hole from its ends, and leaves a bridge that's too weak to cross" {
  var glacier = ice_with_crack(50, 30, 60, 100)
  glacier.tread(cell(50, 45), 100)
  glacier.drift(4000)
  expect open_rows(glacier) == [44, 45, 46]
  glacier.drift(600)
  expect open_rows(glacier) == []
  expect not glacier.is_sound(cell(50, 45))
}

test "firm ice bears any traffic" {
  var glacier = ice_with_crack(50, 30, 60, 100)
  for _ in 0..100 { glacier.tread(cell(49, 45), 2000) }
  expect glacier.is_sound(cell(49, 45))
}
