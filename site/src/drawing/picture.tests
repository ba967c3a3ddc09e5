import ../rules/changes { Change, Target }
import ../rules/job { Job }
import ../rules/outcome { Outcome }
import ../rules/parts { Part }

fn picture(places: Str, side: Side) -> Picture? {
  job = Job {
    parts_text: "Ref,Value\nR1,1k",
    positions_text: "Ref,X,Y,Rot,Side,Footprint\n{places}",
  }

  Picture.of(Outcome(job).builds[0].positions, side)
}

test "each side shows its own positions, and the bottom is mirrored" {
  places = "R1,10,5,90,top,0402\nU1,30,20,0,bottom,QFN-32_5x5mm"
  [top] = picture(places, :top)?.figures else panic("R1 is on top")
  [bottom] = picture(places, :bottom)?.figures else panic("U1 is below")
  expect (top.label, top.x, top.y, top.turn, top.state) == ("R1", 10.0, -5.0, -90.0, State.fitted)
  expect (bottom.label, bottom.x, bottom.y, bottom.state) == ("U1", -30.0, -20.0, State.conflict)
  expect top.down > top.across and bottom.shape.width == 5.0 and bottom.shape.pads.size == 32
}

expect picture("R1,x,y,0,top,0402", :top) is none

test "every footprint is inside the outline" (x: i16, y: i16, turn: u8, side: Side) {
  drawn = picture("R1,0,0,0,top,2512\nU1,{x},{y},{turn},bottom,SOIC-8", side)
    else panic("both have places")
  for each in drawn.figures {
    expect drawn.left < each.x - each.across and each.x + each.across < drawn.left + drawn.width
    expect drawn.top < each.y - each.down and each.y + each.down < drawn.top + drawn.height
  }
}

test "where the layout has no footprint, a changed position is drawn with its new package" {
  var job = Job { parts_text: "Ref,Value,Package\nR1,1k,0402", positions_text: "Ref,X,Y\nR1,0,0" }
  listed = Outcome(job).builds[0].positions[0]
  part = Part { ..listed.part() else panic("it's fitted"), package: "2512" }
  job.changes[Target { variant_id: 1, label: "R1" }] = Change {
    part,
    reason: "",
    basis: listed.basis(),
  }

  drawn = Picture.of(Outcome(job).builds[0].positions, :top) else panic("it has a place")
  expect drawn.figures[0].shape.width == shapes.shape_of("2512", :resistor).width
}
