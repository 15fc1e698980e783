// Looking for a fit, and the offer that comes of it. Nothing here changes the design but `accept`.
import worker
import ./fit { Fit }
import ./plan { plan_motions }
import ./playback
import ./studio
import ./timings { find_fit }

pub type Answer = offer(Fit) | nothing_fits | could_not_look

pub var answer: Answer? = none
pub live is_looking = look.running

// An offer only holds for the design that it was made for.
pub live offer: Fit? = match @answer {
  some(:offer(fit)) if fit.before == studio.design => fit
  else => none
}

// What the stage plays.
pub live staged = @offer?.after else studio.design

pub live staged_motions = if @offer is some(offer) {
  plan_motions(offer.after)
} else {
  studio.motions
}

task cancel_on_change {
  restart on studio.design

  cancel()
}

// A worker searches, so that the page keeps playing.
pub action look() {
  restart if running

  @answer = none
  design = studio.design
  @answer = match await worker.run(() => find_fit(design)) {
    some(some(fit)) => :offer(fit)
    some(none) => :nothing_fits
    none => :could_not_look
  }

  if @offer is not none { playback.play_if_welcome() }
}

pub fn cancel() {
  look.stop()
  @answer = none
}

pub fn accept() {
  if @offer is some(offer) { studio.apply(offer.after) }
  cancel()
}
