// What's holding the rope. It's hauled until the last key or finger lets go.

pub type Grip = key(Text) | pointer(Int)

var grips = Set<Grip>()

pub live is_holding = @grips.size > 0

pub fn hold(take grip: Grip) { @grips.add(grip) }

pub fn release(grip: Grip) { @grips.swap_remove(grip) }

pub fn release_all() { @grips = Set<Grip>() }

// A key that's let go in another window is never reported.
task release_on_blur {
  loop {
    await Window.wait_for(["blur", "visibilitychange"])
    release_all()
  }
}

// Pressing anywhere on the children holds the rope.
pub view Handle(children: view()) {
  <div
    class="handle"
    on.pointerdown={if event.button == 0 { hold(:pointer(event.id)) }}
    // Listening for moves makes this hear the release even if the pointer has wandered off.
    on.pointermove={}
    on.pointerup={release(:pointer(event.id))}
    on.pointercancel={release(:pointer(event.id))}
    // This stops the touch from ending in a click, on a verdict that has opened under the finger.
    on.touchstart.prevent={}
    on.contextmenu={event.prevent_default()}
  >
    children()
  </div>
}
