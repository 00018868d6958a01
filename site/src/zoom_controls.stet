// The ways to move through the timeline: buttons, gestures, keys and a slider.
import icons { Icon }
import extra/gestures
import widgets/range_slider { Range }
import ./notebook
import ./viewing
import ./wall_clock { day, minute }
import ./zoom

pub view Toolbar() {
  <div class="row">
    <div class="segmented" role="group" aria-label="Time in view">
      <button aria-pressed={viewing.is_whole} on.click={viewing.show(none)}>"All"</button>
      for length in [3 * day, day, viewing.close_up] {
        if length < notebook.span.length() {
          <button
            aria-pressed={viewing.window.length() == length}
            on.click={viewing.show_length(length)}
          >
            {wall_clock.show_length(length)}
          </button>
        }
      }
    </div>
    <IconButton
      label="Zoom out"
      icon={icons.zoom_out}
      disabled={viewing.is_whole}
      on.click={viewing.move(0.5, 0.5, 0.5)}
    />
    <IconButton
      label="Zoom in"
      icon={icons.zoom_in}
      disabled={viewing.window.length() <= zoom.closest}
      on.click={viewing.move(0.5, 0.5, 2.0)}
    />
    <div class="stepper">
      <DoorButton
        label="Previous door opening"
        icon={icons.chevron_left}
        opening={viewing.previous_opening}
      />
      "Door openings"
      <DoorButton
        label="Next door opening"
        icon={icons.chevron_right}
        opening={viewing.next_opening}
      />
    </div>
  </div>
}

view DoorButton(label: Str, icon: icons.Drawing, opening: wall_clock.Span?) {
  <IconButton
    label={label}
    icon={icon}
    disabled={opening is none}
    on.click={viewing.jump_to(opening?.from else return)}
  />
}

view IconButton(label: Str, icon: icons.Drawing, ...button) {
  <button class="ghost icon" aria-label={label} data-tip={label} ...><Icon name={icon}/></button>
}

// Its children can be dragged, pinched and pointed at.
pub view Surface(children: view(), ...div) {
  var pointers = gestures.Pointers.new()

  fn move(event: PointerEvent) {
    if @pointers.move(event) is some(motion) {
      follow(motion, event.width)
    } else {
      viewing.point_at(event.x / event.width)
    }
  }

  fn press_key(event: KeyEvent) {
    motion = gestures.key(event, 100.0, 100.0) else return
    if motion.dy != 0.0 { return }
    event.prevent_default()
    if event.shift and motion.dx != 0.0 {
      viewing.step(event.key == "ArrowRight")
    } else {
      follow(motion, 100.0)
    }
  }

  <div
    class="surface"
    tabindex="0"
    role="group"
    aria-label="Timeline. The arrow keys pan it, or with Shift step through the readings. Plus and minus zoom."
    on.pointerdown={if event.button == 0 { @pointers.press(event) }}
    on.pointermove={move(event)}
    on.pointerup={if @pointers.lift(event) { viewing.pick(event.x / event.width) }}
    on.pointercancel={@pointers.cancel(event)}
    on.pointerleave={if not event.touch { viewing.stop_pointing() }}
    on.dblclick={follow(gestures.Motion { x: event.x, y: 0.0, scale: 4.0 }, event.width)}
    on.wheel={turn_wheel(event)}
    on.keydown={press_key(event)}
    ...
  >
    children()
  </div>
}

fn follow(motion: gestures.Motion, width: F64) {
  viewing.move((motion.x - motion.dx) / width, motion.x / width, motion.scale)
}

// A wheel that's just turned up or down is left to scroll the page.
fn turn_wheel(event: PointerEvent) {
  motion = gestures.wheel(event)
  if motion.scale == 1.0 and motion.dx.abs() <= motion.dy.abs() { return }
  event.prevent_default()
  follow(motion, event.width)
}

// Its thumbs count minutes from the first reading.
pub view WindowSlider() {
  var thumbs = thumbs_in_view()
  live in_view = thumbs_in_view()

  task follow_window {
    restart on @in_view

    @thumbs = @in_view
  }

  fn slide() {
    from = notebook.span.from + @thumbs.low * minute
    viewing.show(zoom.fit(from, (@thumbs.high - @thumbs.low) * minute, notebook.span))
  }

  <range_slider.Slider
    class="slider"
    aria-label="Part of the trial in view"
    low_label="Start of view"
    high_label="End of view"
    max={max(notebook.span.length().ceil_div(minute), 1)}
    value={edit @thumbs}
    on.input={slide()}
  />
}

fn thumbs_in_view() -> Range {
  start = notebook.span.from
  Range {
    low: (viewing.window.from - start) / minute,
    high: (viewing.window.to - start).ceil_div(minute),
  }
}
