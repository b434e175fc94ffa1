// A campaign is one drilling program, with its own people, rigs, holes and allowance.
import json { Json }
import ./units { Allowance, Budget, Name, Price }

pub type Title = Text where 1 <= it.char_count() <= 200
pub type LabDays = Int where 1 <= it <= 365

// What the laboratory charges to rush a result, and how much may be spent on that in all.
pub data RushTerms { days: LabDays, price_per_meter: Price, budget: Budget }

// What the manager decides for the whole campaign.
pub data Terms is Json {
  title: Title,
  allowance_meters: Allowance,  // How much may be committed to undecided holes at one time.
  lab_days: LabDays,            // How long a result usually takes, once a hole is finished.
  rush: RushTerms? = none,
}

pub data Campaign { founder: Text, terms: Terms }

pub type Role = manager | geologist | crew

// A person's place in a campaign.
pub data Seat is Json { role: Role, rig: Name? = none }
  where (role is :crew) == (rig is not none), "must name a rig for crew, and for no other role"
