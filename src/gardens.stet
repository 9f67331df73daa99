// A garden, its removal job, and what that pays.
import server/store
import ./goats { Goat, GoatId, Owner }
import ./herd as following
import ./hurdles { Hurdle }

pub const full_bloom = 30  // The roses in a garden that no goat has settled in.
pub const wage = 2         // For each goat that's clearing brambles when the bell rings.
pub const fee_per_goat = 10
pub const max_goats_in_fee = 5
pub const bells_per_job = 30
pub const max_hired = 5  // A householder gives up on the brambles after this many parish goats.

pub type Roses = Int where 0 <= it <= full_bloom

// The job keeps its own record of each goat, since one that has left may be gone for good.
// `counts_for` is whose own it is in the fee, which no sale changes.
pub data NamedGoat { id: GoatId, counts_for: Owner }

// Saved villages have the field under its first name.
pub NamedGoat is store.Row { counts_for as "owner" }

// A hurdle is kept with the job, so that there can't be one without it.
pub data Job { named: List<NamedGoat>, bells_left: Size = bells_per_job, hurdle: Hurdle? = none }

pub type Phase = blooming | brambles(left: Size) | removal(Job)

pub data Garden {
  phase: Phase = :blooming,
  roses: Roses = full_bloom,
  hired: Size = 0,  // The goats hired for its latest brambles, including any that were led out.
}

pub fn Job.naming(herd: [Goat]) -> Job {
  Job { named: herd.map(goat => NamedGoat { id: goat.id, counts_for: goat.counts_for() }) }
}

pub fn Job.names(self, goat: Goat) -> Bool { @named.any(named => named.id == goat.id) }

// Returns the names of the goats that have yet to be removed from this herd.
pub fn Job.outstanding(self, herd: [Goat]) -> List<Text> {
  herd.filter(goat => @names(goat)).map(goat => goat.name)
}

// The fee for each named goat that isn't the caller's own, up to five, and a coin for each rose
// that's left.
pub fn Job.fee(self, caller: Owner, roses: Roses) -> Size {
  // Nobody earns anything from a job for just their own goats.
  claim (result == 0) == every named in @named { named.counts_for == caller }
  claim result == 0
    or result == 10 * min(@named.count(named => named.counts_for != caller), 5) + roses

  // However many goats are planted in a garden, no job pays more than this.
  claim result <= 80

  fee_for(@named.count(named => named.counts_for != caller), roses)
}

// The fee for a firm that has none of the named goats.
pub fn Job.full_fee(self, roses: Roses) -> Size {
  claim result == if @named.is_empty() { 0 } else { 10 * min(@named.size, 5) + roses }

  fee_for(@named.size, roses)
}

fn fee_for(heads: Size, roses: Roses) -> Size {
  if heads == 0 { 0 } else { min(heads, max_goats_in_fee) * fee_per_goat + roses }
}

// Whether the next bell is the last of this garden's job.
pub fn Garden.is_out_of_time(self) -> Bool { @phase is :removal(job) and job.bells_left <= 1 }

pub spec fn Garden.has_sound_deadline(self) -> Bool {
  if @phase is :removal(job) { 1 <= job.bells_left <= 30 } else { true }
}

pub fn Garden.hurdle(self) -> Hurdle? {
  if @phase is :removal(job) { job.hurdle } else { none }
}

pub fn Garden.behind_hurdle(self) -> List<GoatId> {
  claim if @phase is :removal(job) and job.hurdle is some(hurdle) {
    result == hurdle.behind
  } else {
    result.is_empty()
  }

  @hurdle()?.behind else []
}

// Returns the garden with this hurdle, or with none, in place of any that it has.
pub fn Garden.with_hurdle(self, hurdle: Hurdle?) -> Garden {
  :removal(job) = @phase else panic("only a garden with a job has a hurdle")
  Garden { ..self, phase: :removal(Job { ..job, hurdle }) }
}

// The gardens are alike in all but their hurdles.
pub spec fn Garden.has_same_work(self, before: Garden) -> Bool {
  @roses == before.roses and @hired == before.hired and match (before.phase, @phase) {
    (:removal(was), :removal(now)) => now.named == was.named and now.bells_left == was.bells_left
    (was, now) => now == was
  }
}

// What comes of opening a gate. `leavers` are positions in the herd, in the order that they go.
// There's a `fee` if that finishes a job.
pub data Outing { leavers: List<Size>, fee: Size? }

// Both the preview and the real opening of a gate are worked out here.
pub fn Garden.outing(self, herd: [Goat], caller: Owner) -> Outing {
  claim result.leavers == following.procession(herd, @behind_hurdle(), caller)

  // It pays exactly when there's a job, and no goat that it names stays behind.
  claim (result.fee is not none)
    == (@phase is :removal(job) and every at, goat in herd {
      every named in job.named {
        if named.id == goat.id { result.leavers.has(at) }
      }
    })

  claim if result.fee is some(fee) { @phase is :removal(job) and fee == job.fee(caller, @roses) }

  leavers = following.procession(herd, @behind_hurdle(), caller)
  :removal(job) = @phase else return Outing { leavers, fee: none }
  for at, goat in herd {
    if job.names(goat) and not leavers.has(at) { return Outing { leavers, fee: none } }
  }

  Outing { leavers, fee: job.fee(caller, @roses) }
}
