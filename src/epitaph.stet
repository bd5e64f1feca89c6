// The wording of one memorial, before a carver has spelled it.
import ./hand { Hand }
import ./handbook { Life, Part }
import ./stone { Wording }

pub data Epitaph {
  opening: Text,
  forename: Text,
  surname: Text,
  description: Text,
  life: Life,
  closing: Text,
}

fn Epitaph.phrase(self, part: Part) -> Text {
  match part {
    :opening => @opening
    :forename => @forename
    :surname => @surname
    :description => @description
    :dates => @life.phrase()
    :closing => @closing
  }
}

pub fn Epitaph.wording(self, hand: Hand) -> List<Wording> {
  Part.all.flat_map(part => hand.spell(@phrase(part)).map(text => Wording { part, text }))
}
