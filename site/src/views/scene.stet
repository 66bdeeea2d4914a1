// The picture in a frame. It's a runner, after Muybridge, whose stride goes by the frame's count.
// So it carries on smoothly where labels are skipped, which shows that no pictures are.

const frames_per_stride = 12
const full_turn = 6.2832

data Point { x: F64, y: F64 }

// An angle is in radians, forward from straight down.
fn Point.toward(self, angle: F64, length: F64) -> Point {
  Point { x: @x + length * angle.sin(), y: @y + length * angle.cos() }
}

pub view Scene(frame: Int) {
  phase = full_turn * F64(frame % frames_per_stride) / F64(frames_per_stride)
  hip = Point { x: 47.0, y: 33.0 + 1.2 * (2.0 * phase).cos() }
  shoulder = Point { x: hip.x + 3.5, y: hip.y - 13.0 }

  <svg viewBox="0 0 96 58" aria-hidden="true">
    <circle cx="72" cy="44" r="12" fill="#fff1c4"/>
    <path
      transform="translate(-{frame % 16 * 6} 0)"
      fill="#8a3f45"
      d="M0 58V46q24-12 48-2t48 2q24-12 48-2t48 2V58z"
    />
    <rect y="52" width="96" height="6" fill="#24121c"/>
    <g fill="none" stroke="#24121c" stroke-width="3" stroke-linecap="round">
      <circle cx={shoulder.x + 2.0} cy={shoulder.y - 5.5} r="2" fill="#24121c"/>
      <Bone from={hip} to={shoulder}/>
      <Side hip={hip} shoulder={shoulder} phase={phase}/>
      <Side hip={hip} shoulder={shoulder} phase={phase + full_turn / 2.0}/>
    </g>
  </svg>
}

// One leg, and the arm that swings against it.
view Side(hip: Point, shoulder: Point, phase: F64) {
  thigh = 0.25 + 0.75 * phase.sin()
  knee = hip.toward(thigh, 10.0)
  arm = -0.2 - 0.8 * phase.sin()
  elbow = shoulder.toward(arm, 7.0)

  <Bone from={hip} to={knee}/>
  <Bone from={knee} to={knee.toward(thigh - 0.9 - 0.7 * phase.cos(), 10.0)}/>
  <Bone from={shoulder} to={elbow}/>
  <Bone from={elbow} to={elbow.toward(arm + 1.6, 6.5)}/>
}

view Bone(from: Point, to: Point) {
  <line x1={from.x} y1={from.y} x2={to.x} y2={to.y}/>
}
