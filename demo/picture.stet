// Draws grown frames as SVG, in rows.
import markup
import struts { Frame, Lattice, Member, Vector }

pub data Design { name: Text, lattice: Lattice, frame: Frame }

// These are in pixels.
const grid_step = 30.0
const margin = 60.0
const caption_width = 460.0
const thickest_stroke = 13.0

const ink = "#33302b"

table Duty    | color: Str {
  tension     | "#c4553b"
  compression | "#35618f"
  both        | "#8a6a9e"
  idle        | "#b5ada0"
}

fn duty_of(member: Member, strongest: F64) -> Duty {
  if member.effort() < 1e-6 * strongest { return :idle }
  noticeable = 0.1 * member.effort()
  is_pulled = member.tensions.any(tension => tension > noticeable)
  is_pushed = member.tensions.any(tension => tension < -noticeable)
  if is_pulled and is_pushed { :both } else if is_pulled { :tension } else { :compression }
}

pub fn draw(rows: [List<Design>]) -> Html {
  var shapes = List<Html>(), width = 0.0, height = margin / 2.0
  for at, duty in Duty.all {
    shapes.push(label(Vector { x: margin + 130.0 * F64(at), y: height }, duty.color, duty.name))
  }

  for row in rows {
    var left = margin, tallest = 0.0
    for design in row {
      var corner = Vector.zero()
      for joint in design.lattice.joints { corner = corner.max(joint * grid_step) }
      shapes.push(label(Vector { x: left, y: height + margin / 2.0 }, ink, caption(design)))
      shapes.append(draw_design(design, Vector { x: left, y: height + margin + corner.y }))
      left += max(corner.x, caption_width) + 2.0 * margin
      tallest = max(tallest, corner.y)
    }

    width = max(width, left - margin)
    height += tallest + 2.0 * margin
  }

  """
    <svg xmlns="http://www.w3.org/2000/svg" width="{width}" height="{height}" stroke-linecap="round">
    <rect width="100%" height="100%" fill="#faf6ee"/>{shapes}
    </svg>
    """
}

fn caption(design: Design) -> Text {
  history = design.frame.history
  rounds = history.size - 1
  gain = history[rounds].stiffness / history[0].stiffness
  kept = "{design.frame.members.size} of {design.lattice.struts.size} struts"
  "{design.name}: {kept}, {gain.to_fixed(1)} times as stiff after {rounds} rounds"
}

fn draw_design(design: Design, origin: Vector) -> List<Html> {
  places = design.lattice.joints.map(joint => origin + to_pixels(joint))
  members = design.frame.members.sorted_by(member => member.thickness())
  thickest = members.last() else panic("a frame has a member")
  var shapes = members.map(member => {
    // A round bar's width goes by the square root of its cross section.
    stroke = thickest_stroke * (member.thickness() / thickest.thickness()).sqrt()
    color = duty_of(member, thickest.effort()).color
    line(places[member.from], places[member.to], color, max(stroke, 0.7))
  })

  for support in design.lattice.supports { shapes.push(dot(places[support.joint], 10.0)) }
  for loads in design.lattice.load_sets {
    for load in loads {
      end = places[load.joint] + to_pixels(load.force)
      shapes.extend([line(places[load.joint], end, ink, 1.5), dot(end, 5.0)])
    }
  }

  shapes
}

// A lattice's y runs up, and a picture's runs down.
fn to_pixels(vector: Vector) -> Vector { Vector { x: vector.x, y: -vector.y } * grid_step }

fn line(from: Vector, to: Vector, color: Str, stroke: F64) -> Html {
  """
    <line x1="{from.x}" y1="{from.y}" x2="{to.x}" y2="{to.y}"
      stroke="{color}" stroke-width="{stroke.round_to(1)}"/>
    """
}

fn dot(center: Vector, radius: F64) -> Html {
  "<circle cx='{center.x}' cy='{center.y}' r='{radius}' fill='{ink}'/>"
}

fn label(start: Vector, color: Str, words: Str) -> Html {
  "<text x='{start.x}' y='{start.y}' fill='{color}' font-family='sans-serif'>{words}</text>"
}
