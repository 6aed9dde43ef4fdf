// The things on the drawing that can be pressed.
import ../bench
import ../rules/links { FaceId, Span }
import ../rules/section { Face, Section }
import ../tools
import ./callouts { Callout, Layout }
import ./marks { face_path, touch_point }

// Two quick presses here are two picks, so they're kept from the frame, which would zoom.
pub view Handles(section: Section, layout: Layout) {
  <g on.pointerdown={event.stop_propagation()}>
    for i, callout in layout.callouts key i { <LabelHandle callout={callout} section={section}/> }
    if tools.tool == :touch {
      for span in bench.section.spans() key (span.left, span.right) {
        if bench.section.can_touch(span) { <TouchRing span={span} section={section}/> }
      }
    } else {
      for id, face in section.faces key id { <FaceHandle id={id} face={face}/> }
      for span in layout.missing_touches key (span.left, span.right) {
        <MissingTouchHandle span={span} section={section}/>
      }
    }
  </g>
}

// Where two faces meet, each has to be picked by itself. So a handle lies inside its own part, with
// its flat side on the face.
view FaceHandle(id: FaceId, face: Face) {
  inward = if face.facing == :left { 1 } else { -1 }
  y = face.top() + 15

  <g class="face" class.held={tools.held == id} class.unusable={not tools.can_pick(id)}>
    <path class="edge" d={face_path(face)}/>
    <path
      class="strip"
      role="presentation"
      d={face_path(face)}
      transform="translate({7 * inward} 0)"
      on.click={tools.pick(id)}
    />
    <Pressable
      label={face.name}
      is_pressed={tools.held == id}
      transform="translate({face.x} {y}) scale({inward} 1)"
      on.press={tools.pick(id)}
    >
      <rect class="target" y="-18" width="18" height="36"/>
      <path class="knob" d="M0-9A9 9 0 0 1 0 9Z"/>
    </Pressable>
  </g>
}

view TouchRing(span: Span, section: Section) {
  (x, y) = touch_point(span, section)
  is_marked = bench.study.has_touch(span)

  <Pressable
    label={section.describe_touch(span)}
    is_pressed={is_marked}
    transform="translate({x} {y})"
    on.press={bench.change(study => study.toggle_touch(span))}
  >
    <circle class="target" r="18"/>
    <circle class="ring" class.marked={is_marked} r="12"/>
  </Pressable>
}

view MissingTouchHandle(span: Span, section: Section) {
  (x, y) = touch_point(span, section)

  <Pressable
    label="Mark that {section.describe_touch(span)}"
    transform="translate({x} {y})"
    on.press={tools.supply(:touch(span))}
  >
    <circle class="target outline" r="11"/>
  </Pressable>
}

view LabelHandle(callout: Callout, section: Section) {
  label = match callout.subject {
    :dimension(dimension) => "Change {dimension.letter()}, {dimension.name}"
    :missing => "Add a dimension from {section.describe_span(callout.span)}"
    :gap => return
  }

  <Pressable
    label={label}
    transform="translate({callout.label_left(section)} {callout.label_y()})"
    on.press={open_form(callout)}
  >
    <rect class="target outline" y="-12" width={callout.label_width()} height="24" rx="12"/>
  </Pressable>
}

fn open_form(callout: Callout) {
  match callout.subject {
    :dimension(dimension) => tools.edit_dimension(callout.span, dimension)
    else => tools.start_dimension(callout.span)
  }
}

// SVG has no buttons of its own. A press may open a form, which mustn't get the same key.
view Pressable(label: Str, is_pressed: Bool? = none, on.press, children: view(), ...g) {
  <g
    class="pressable"
    role="button"
    tabindex="0"
    aria-label={label}
    aria-pressed={is_pressed}
    data-tip={label}
    on.click={on.press()}
    on.keydown.enter.prevent={on.press()}
    on.keydown.space.prevent={on.press()}
    ...
  >
    children()
  </g>
}
