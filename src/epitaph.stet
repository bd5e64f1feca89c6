// The wording of one memorial, before a carver has spelled it.
import ./hand { Hand }
import ./handbook { Life, Part, stock }
import ./stone { Wording }

pub data Epitaph {
  opening: Text,
  forename: Text,
  surname: Text,
  description: Text,
  life: Life,
  closing: Text,
}

pub spec fn Epitaph.is_from_stock(self) -> Bool {
  stock(:opening).has(@opening)
    and stock(:forename).has(@forename)
    and stock(:surname).has(@surname)
    and stock(:description).has(@description)
    and stock(:closing).has(@closing)
}

pub fn Epitaph.phrase(self, part: Part) -> Text {
  match part {
    :opening => @opening
    :forename => @forename
    :surname => @surname
    :description => @description
    :dates => @life.phrase()
    :closing => @closing
  }
}

pub fn Epitaph.wording(self, hand: Hand) -> List<Wording> {
  Part.all.flat_map(part => hand.spell(@phrase(part)).map(text => Wording { part, text }))
}
