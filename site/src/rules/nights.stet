// Thinks up each night's puzzle. This code only proposes relays, and Rumor decides whether they're
// allowed.
import random { Rng }
import ./message { Message, Word, can_relay }
import ./mist
import ./rumor { Name, Rumor, Tent }
import ./scene
import ./sight { can_see }
import ./stories { Story }
import ./terrain

pub const last_clear_night = 24
pub const last_night = 36

pub type Night = Int where 1 <= it <= last_night

// A red herring is a tent whose words would make it another's teller, if there were no ridge in the
// way.
data Plan {
  tents: Int,
  ridges: Int,
  red_herrings: Int,
  allows_copies: Bool = true,
  misted: Int = 0,
  hides_starter: Bool = false,
}

table plan_for(night: Night) -> Plan {
  1       => Plan { tents: 4, ridges: 1, red_herrings: 0, allows_copies: false }
  2       => Plan { tents: 6, ridges: 1, red_herrings: 1, allows_copies: false }
  3..=4   => Plan { tents: 7, ridges: 2, red_herrings: 1 }
  5..=7   => Plan { tents: 8, ridges: 2, red_herrings: 2 }
  8..=11  => Plan { tents: 9, ridges: 2, red_herrings: 3 }
  12..=16 => Plan { tents: 10, ridges: 3, red_herrings: 4 }
  17..=20 => Plan { tents: 11, ridges: 3, red_herrings: 5 }
  21..=24 => Plan { tents: 12, ridges: 3, red_herrings: 6 }
  25      => Plan { tents: 5, ridges: 1, red_herrings: 1, misted: 1, allows_copies: false }
  26      => Plan { tents: 6, ridges: 1, red_herrings: 1, misted: 1 }
  27      => Plan { tents: 7, ridges: 2, red_herrings: 1, misted: 1, hides_starter: true }
  28      => Plan { tents: 8, ridges: 2, red_herrings: 2, misted: 1, hides_starter: true }
  29      => Plan { tents: 9, ridges: 2, red_herrings: 2, misted: 1 }
  30      => Plan { tents: 10, ridges: 2, red_herrings: 3, misted: 1, hides_starter: true }
  31      => Plan { tents: 8, ridges: 2, red_herrings: 1, misted: 2 }
  32      => Plan { tents: 9, ridges: 2, red_herrings: 2, misted: 2 }
  33      => Plan { tents: 10, ridges: 2, red_herrings: 2, misted: 2, hides_starter: true }
  34      => Plan { tents: 11, ridges: 2, red_herrings: 3, misted: 2 }
  35      => Plan { tents: 11, ridges: 3, red_herrings: 3, misted: 2 }
  else    => Plan { tents: 12, ridges: 3, red_herrings: 4, misted: 2, hides_starter: true }
}

pub fn tent_count(night: Night) -> Int { plan_for(night).tents }

fn story_for(night: Night) -> Story {
  if night > last_clear_night { return stories.misty_stories[night - last_clear_night - 1] }
  stories.stories[(night - 1) % stories.stories.size]
}

// A night is the same for everyone who plays it.
pub fn rumor_for(night: Night) -> Rumor {
  claim result.is_fair() and mist.is_solvable(result)

  plan = plan_for(night)
  story = story_for(night)
  var rng = random.new(night)

  // This is chosen just once, or it would mostly be an outermost tent, from which attempts fail
  // less.
  start = rng.below(plan.tents)
  loop {
    if attempt(edit rng, plan, story, start) is some(spread)
        and is_worth_solving(spread, plan)
        and with_mist(edit rng, spread, plan) is some(found)
        and mist.is_solvable(found)
        and found.is_fair() {
      return found
    }
  }
}

fn attempt(edit rng: Rng, plan: Plan, story: Story, start: Int) -> Rumor? {
  crags = terrain.raise_ridges(edit rng, plan.ridges)
  sites = try terrain.find_campsites(edit rng, crags, plan.tents)
  first_words = story.map(slot => Word.plain(slot.plain))
  var spreading =
    Rumor(crags, Tent { name: Name.all[start], site: sites[start], message: first_words })
  for _ in 0..400 {
    teller = rng.below(spreading.tents.size)
    listener = rng.below(sites.size)
    var words = copy spreading.tents[teller].message
    if not (plan.allows_copies and rng.chance(0.3)) { garble(edit rng, edit words, story) }
    from = spreading.tents[teller].site
    if terrain.passes_over_camp(sites, from, sites[listener]) { continue }
    if plan.misted > 0 and terrain.skims_rock(crags, from, sites[listener]) { continue }
    _ = spreading.relay(teller, Tent {
      name: Name.all[listener],
      site: sites[listener],
      message: words,
    })

    if spreading.tents.size == plan.tents { return spreading }
  }

  none
}

// Mist goes on tents that told at least two others, since it takes two to give their words away.
fn with_mist(edit rng: Rng, take spread: Rumor, plan: Plan) -> Rumor? {
  if plan.hides_starter { spread.cover_in_mist(0) }
  for _ in Int(plan.hides_starter)..plan.misted {
    forks = spread.tellers.filter(teller => {
      teller > 0
        and not spread.tents[teller].is_misted
        and spread.tellers.count(it => it == teller) >= 2
    })

    spread.cover_in_mist(try rng.choice(forks))
  }

  spread
}

fn garble(edit rng: Rng, edit words: Message, story: Story) {
  untouched = List.filled_by(words.size, place => place).filter(place => words[place] is :plain(_))
  place = rng.choice(untouched) else return
  slot = story[place]
  is_dropped = slot.can_drop and rng.chance(0.45)
  words[place] = if is_dropped { :dropped } else { :wild(slot.wild[rng.below(slot.wild.size)]) }
}

fn is_worth_solving(candidate: Rumor, plan: Plan) -> Bool {
  wildest = scene.most_garbled(candidate.tents)
  has_a_fork = Set.of(candidate.tellers).size < candidate.tents.size - 1
  has_a_drop = candidate.tents.any(tent => tent.message.has(:dropped))
  has_a_fork
    and has_a_drop
    and wildest.count(word => word is :wild(_)) >= min(plan.tents / 2, 3)
    and red_herring_count(candidate) >= plan.red_herrings
}

fn red_herring_count(candidate: Rumor) -> Int {
  candidate.tents.count(listener => candidate.tents.any(teller => {
    can_relay(teller.message, listener.message)
      and not can_see(candidate.crags, teller.site, listener.site)
  }))
}
