// The drill that's on the screen. It's saved in the browser after every step.
import random
import storage
import ./rules/drill { Drill, Reply }
import ./rules/question { Question }

live store = storage.slot("drill", Drill())

pub live drill = @store.value

pub fn reply(question: Question, reply: Reply) {
  @store.change(saved => saved.reply(question, reply))
}

pub fn move_on() { change_by_chance((saved, rng) => saved.move_on(edit rng)) }

pub fn start_next_round() {
  change_by_chance((saved, rng) => saved.start_next_round(edit rng))
}

pub fn start_over() { @store.set(Drill()) }

// A save may run its change twice, so the seed is drawn once, beforehand.
fn change_by_chance(change: pure fn(edit Drill, edit random.Rng)) {
  seed = Random.below(1 << 48)
  @store.change(saved => {
    var rng = random.new(seed)
    change(edit saved, edit rng)
  })
}
