// One stop on a round: what was planned, and what became of it.
import server/store
import ./amounts { Liters }

pub data Plan { round: Text, driver: Text, truck: Text, tank: Text, liters: Liters, at: Moment }

pub type Stop { pub readonly plan: Plan }
pub Stop is store.Row

pub fn Stop.new(take plan: Plan) -> Stop { Stop { plan } }
