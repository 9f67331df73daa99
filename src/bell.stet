// The church bell, which moves the village on. In each garden brambles grow, goats are hired to
// clear them, and then a job is posted to get rid of the goats.
part proofs/bell

import random { Rng }
import ./addresses { Address }
import ./breeds
import ./firms { FirmName }
import ./gardens { Garden, Job, Phase, max_hired }
import ./goats { Goat, GoatId }
import ./herd as following
import ./village { Village, gone_home, longest_wait }
import ./words

const market_stalls = 4
const bells_per_new_stock = 3
const bells_before_opening = 7

// Gives a new village some history, so that its first player finds a removal to do.
pub fn open_village(edit village: Village, edit rng: Rng) {
  claim village.bells_rung > 0
  claim if (old village).bells_rung > 0 { identical(village, old village) }
  claim if (old village).is_valid() and (old village).bells_rung == 0 {
    is_opening(old village, village)
  }

  if village.bells_rung > 0 { return }
  while village.bells_rung < bells_before_opening or not has_removal(village) {
    invariant if (old village).is_valid() { is_opening(old village, village) }

    ring(edit village, edit rng)
  }
}

fn has_removal(village: Village) -> Bool {
  Address.all.any(address => village.garden(address).phase is :removal(_))
}

// A village that was saved before hires were counted has 0 for each garden. This has to run before
// anyone can lead a goat out. It changes nothing in a village that has kept count.
pub fn count_earlier_hires(edit village: Village) {
  for address in Address.all {
    garden = village.garden(address)
    hired = village.herd_at(address).count(goat => goat.owner is :parish)
    if garden.phase is :brambles(_) and garden.hired < hired {
      village.put_garden(address, Garden { ..garden, hired })
    }
  }
}

pub fn ring(edit village: Village, edit rng: Rng) {
  claim village.bells_rung == (old village).bells_rung + 1
  claim village.has_paid_wages(old village, (old village).workers())
  claim if (old village).is_valid() { has_moved_on(old village, village, Address.all) }

  village.news.begin_bell()
  village.pay_wages()
  village.bells_rung += 1
  for done, address in Address.all {
    invariant if (old village).is_valid() {
      has_moved_on(old village, village, Address.all[..done])
    }

    tend(edit village, address, edit rng)
  }

  restock(edit village, edit rng)
}

fn restock(edit village: Village, edit rng: Rng) {
  claim if (old village).is_valid() { has_moved_on(old village, village, []) }

  if village.bells_rung % bells_per_new_stock == 0 { village.withdraw_oldest_from_market() }
  for _ in village.goats_of(:dealer).size..market_stalls {
    invariant if (old village).is_valid() { has_moved_on(old village, village, []) }

    village.add_goat(breeds.for_market(edit rng), :dealer, :home)
  }
}

fn tend(edit village: Village, address: Address, edit rng: Rng) {
  claim identical(village.firms, (old village).firms)
  claim if (old village).is_valid() and village.bells_rung > 0 {
    has_moved_on(old village, village, [address])
  }

  var garden = village.garden(address)
  herd = village.herd_at(address)
  roaming = following.roaming(herd, garden.behind_hurdle()).size
  garden.roses = max(garden.roses - (herd.size - roaming), 0)

  match garden.phase {
    :blooming => if not herd.is_empty() {
      // These came to remove the last lot, and stayed.
      garden.phase = post_job(edit village, address, herd)
    } else if rng.below(3) == 0 {
      garden = Garden { phase: :brambles(rng.between(3, 9)) }
      village.news.announce("Brambles at the {address.name}! {address.householder} wants goats.")
    }
    :brambles(left) => if roaming < left and garden.hired < max_hired {
      garden.phase = :brambles(left - roaming)
      garden.hired += 1
      village.add_goat(breeds.common(edit rng), :parish, :garden(address))
    } else if herd.is_empty() {
      garden.phase = :blooming
    } else {
      garden.phase = post_job(edit village, address, herd)
    }
    :removal(job) => if job.bells_left > 1 {
      hurdle = job.hurdle?.after_bell()
      if job.hurdle is not none and hurdle is none {
        village.news.announce("The hurdle in the {address.name} garden comes down.")
      }

      garden.phase = :removal(Job { ..job, bells_left: job.bells_left - 1, hurdle })
    } else {
      village.put_garden(address, garden)
      return send_champion(edit village, address)
    }
  }

  village.put_garden(address, garden)
}

fn post_job(edit village: Village, address: Address, herd: [Goat]) -> Phase {
  names = words.listing(herd.map(goat => goat.name))
  village.news.announce("{address.householder} wants {names} out of the {address.name} garden.")
  :removal(Job.naming(herd))
}

// The champion is an ordinary goat, and shifts the herd by the ordinary rules once any hurdle is
// down.
fn send_champion(edit village: Village, address: Address) {
  claim identical(village.firms, (old village).firms)
  claim if (old village).is_valid() and (old village).garden(address).is_out_of_time() {
    has_moved_on(old village, village, [address])
  }

  village.put_garden(address, village.garden(address).with_hurdle(none))
  village.add_goat(breeds.champion, :parish, :garden(address))
  prove if (old village).is_valid() { village.has_champion_at(address) }

  _ = village.open_gate(address, :parish)
  village.news.announce("Time's up at the {address.name}. The parish champion leads them all away.")
}
