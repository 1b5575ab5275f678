// One molecule's visit to one pocket, as the reports get it.
import ./route { Route }
import ./track { Frame, Stay }

pub type Ending = departed(exit: Route, displaced_by: Text?) | unfinished

pub data Visit {
  pocket: Text,
  molecule: Text,
  stay: Stay,
  until: Frame,  // The frame after its last one with a contact.
  ending: Ending,
}

pub fn Visit.frames(self) -> Int { @until - @stay.began }
