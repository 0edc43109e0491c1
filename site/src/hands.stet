// The keys and fingers that hold the rope. It's hauled until the last of them lets go.
//
// A press belongs to the screen that it began on. If it's still down when
// - a try begins, Letters opens or the window is left, it stops hauling until it's pressed afresh
//   (`release_all` and `press_key`);
// - the verdict opens, it presses no button there, as it repeats or as it lifts (`press_key` and
//   `Handle`);
// - Letters opens, it does nothing in Letters, whether or not it was hauling (`FreshPressDialog`).
import browser
import widgets/dialog

type Grip = key(Text) | pointer(Int)

var grips = Set<Grip>()

pub live is_holding = @grips.size > 0

fn hold(take grip: Grip) { @grips.add(grip) }

fn release(grip: Grip) { @grips.swap_remove(grip) }

pub fn release_all() { @grips = Set<Grip>() }

// A key that's let go in another window is never reported.
task release_on_blur {
  loop {
    await Window.wait_for(["blur", "visibilitychange"])
    release_all()
  }
}

// The page passes every key to these two. Where Space doesn't haul, it presses buttons as usual.
pub fn press_key(event: KeyEvent, space_hauls: Bool) {
  // A key that's still down from the last haul mustn't press a button or begin the next one.
  if event.repeat and event.key is " " | "Enter" {
    event.prevent_default()
  } else if event.key == " " and space_hauls {
    event.prevent_default()
    hold(:key(event.key))
  }
}

pub fn release_key(event: KeyEvent, space_hauls: Bool) {
  // Some browsers press the focused button when Space comes up, even though it went down to haul.
  if event.key == " " and @is_holding and space_hauls { event.prevent_default() }
  release(:key(event.key))
}

// Pressing anywhere on the children holds the rope.
pub view Handle(children: view()) {
  <div
    class="handle"
    on.pointerdown={if event.button == 0 { hold(:pointer(event.id)) }}
    // Listening for moves makes this hear the release even if the pointer has wandered off.
    on.pointermove={}
    on.pointerup={release(:pointer(event.id))}
    on.pointercancel={release(:pointer(event.id))}
    // This stops the touch from ending in a click, on a verdict that has opened under the finger.
    on.touchstart.prevent={}
    on.contextmenu={event.prevent_default()}
  >
    children()
  </div>
}

// This is a handle that Enter can hold too, while it has the focus.
pub view HaulButton(children: view(), ...button) {
  <Handle>
    <button on.keydown.enter.prevent={if not event.repeat { hold(:key(event.key)) }} ...>
      children()
    </button>
  </Handle>
}

// A dialog that ignores any key or finger that was already down when it opened.
pub view FreshPressDialog(on.close, children: view(), ...dialog) {
  var fresh_keys = Set<Text>()

  fn ignore_if_held(event: KeyEvent) {
    if not @fresh_keys.has(event.code) { event.prevent_default() }
  }

  fn ignore_held_fingers(element: HTMLElement) {
    // A touch belongs to the element where it began, but its click goes to what's there as it ends.
    document.on_touchend(event => {
      if not element.contains(event.target?.as<Node>()) { event.prevent_default() }
    })
  }

  <dialog.Dialog
    on.close={on.close()}
    on.keydown={if event.repeat { ignore_if_held(event) } else { @fresh_keys.add(event.code) }}
    on.keyup={ignore_if_held(event)}
    on.mount={ignore_held_fingers(element)}
    ...
  >
    children()
  </dialog.Dialog>
}
