// Which trucks can get to a tank.
import json { Json }

pub type TruckSize = small | medium | large
pub TruckSize is Json

// The worst stretch of road on the way to a tank.
pub type Road = paved | gravel | narrow | closed
pub Road is Json

pub table can_use(size: TruckSize, road: Road) -> Bool {
  _                 | :paved  => true
  :small or :medium | :gravel => true
  :small            | :narrow => true
  _                 | _       => false
}

claim every size: TruckSize { not can_use(size, :closed) and can_use(size, :paved) }

claim can_use(:small, :gravel) and can_use(:medium, :gravel) and can_use(:small, :narrow)

claim not can_use(:large, :gravel)
  and not can_use(:large, :narrow)
  and not can_use(:medium, :narrow)
