// The stages of a relay that leaves and comes back, and what leads between them. Nothing outside
// this file sets `is_gone`, `is_starting_over`, `is_back` or `has_lost_a_parent`.
//
//   Stage          LEAVE or silence  It's heard  Any other call
//   active         gone              active      active
//   gone           gone              back        starting_over
//   starting_over  gone_again        active      starting_over
//   gone_again     gone_again        back        gone_again
//   back           gone              active      back
//
// A relay is *heard* when it confirms its route, or has a move called off. It's `active` when it
// joins. One that's `gone` or `gone_again` is forgotten once nobody is linked to it.
part of state

pub type Stage =
  | active         // Any route that it has was given since it joined or came back.
  | gone           // It has left or been given up on. It has no slots, but keeps its links.
  | starting_over  // It has been told to let go of those links, and has yet to confirm.
  | gone_again     // It was gone again before it confirmed that.
  | back           // It was heard while it was gone, so it may still hold its old route.

pub fn Relay.stage(self) -> Stage { stage_of(@is_gone, @is_starting_over, @is_back) }

table stage_of(is_gone: Bool, is_starting_over: Bool, is_back: Bool) -> Stage {
  true  | false | _     => :gone
  true  | true  | _     => :gone_again
  false | true  | _     => :starting_over
  false | false | true  => :back
  false | false | false => :active
}

// ## What a stage means

// Whether it has lost its slots, and hasn't been placed again.
pub fn Relay.has_departed(self) -> Bool { @stage() is :gone | :starting_over | :gone_again }

// Whether any standby in its `links` is from before it was gone, and so has no slot for it.
pub fn Relay.has_lapsed(self) -> Bool { @stage() is not :active }

// This counts from when it joined or came back.
pub fn Relay.has_had_a_parent(self) -> Bool {
  @has_lost_a_parent or (@links.latest is not none and @stage() is :active)
}

// ## What changes it

pub fn Relay.mark_gone(edit self) {
  claim @stage()
    == if (old self).stage() is :starting_over | :gone_again {
      Stage.gone_again
    } else {
      Stage.gone
    }

  @is_gone = true
  @has_lost_a_parent = false
}

fn Relay.mark_starting_over(edit self) {
  claim @stage() is :starting_over

  @is_gone = false
  @is_starting_over = true
}

pub fn Relay.mark_heard(edit self) {
  claim @stage()
    == if (old self).stage() is :gone | :gone_again { Stage.back } else { Stage.active }

  @is_back = @is_gone
  @is_gone = false
  @is_starting_over = false
}

// It has confirmed a route that took its parent away. One from before it was gone doesn't count.
fn Relay.mark_parent_lost(edit self) {
  if @stage() is :active { @has_lost_a_parent = true }
}
