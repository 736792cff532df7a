// Which serpent and skin the person is looking into.
import ./skins { Skin }
import ./stage

pub var serpent_index = 0

// It's none while the inspector follows the latest skin.
var skin_number: Int? = none

// The skin that's picked out on the sheet.
pub live traced: Frozen<Skin>? = traced_skin()

fn traced_skin() -> Frozen<Skin>? {
  serpent = try stage.session.sheet.serpents.get(@serpent_index)
  serpent.skins.all.get(try @skin_number - 1)
}

pub fn choose_serpent(index: Int) {
  @serpent_index = index
  @skin_number = none
}

pub fn choose_skin(number: Int, latest: Int) {
  @skin_number = if number < latest { some(number) } else { none }
}
