// Tells the dream that an order makes. Each flat keeps its part in the exam, whatever it now shows.
import ./crew { Painter, Picture, habit }
import ./stage { Flat, paint, picture_after, scenery }

// Returns a couplet for each flat, and a line for waking up.
pub fn tell(order: [Painter]) -> List<Text> {
  claim result.size == Flat.all.size + 1
  claim every flat in Flat.all { result[Int(flat)] == scene(flat, picture_after(flat, order)) }
  claim result[Flat.all.size] == waking(Flat.all.count(flat => picture_after(flat, order) == :cake))

  scenes = Flat.all.map(flat => scene(flat, paint(flat, order).top))
  scenes + [waking(scenery(order).count(picture => picture == :cake))]
}

fn scene(flat: Flat, picture: Picture) -> Text {
  claim result.contains(picture.with_article)
  claim if mishap(flat, picture) is some(rest) { result.ends_with(rest) }

  thing = picture.with_article
  sentence = match flat {
    :desk => "The sleeper sits down at {thing}."
    :clock => "High on the wall, {thing} counts off the minutes."
    :blackboard => "The questions are chalked on {thing}."
    :exam_paper => "The sleeper turns over {thing} and begins."
    :examiner => "Down the aisle comes {thing}, looking for cheats."
  }

  if mishap(flat, picture) is some(rest) { "{sentence}\n    {rest}" } else { sentence }
}

// Whatever anyone paints on a flat, the dream has a joke for it.
claim every flat: Flat, painter: Painter, found: Picture {
  if habit(painter, found) is some(picture) { mishap(flat, picture) is not none }
}

table mishap(flat: Flat, picture: Picture) -> Str? {
  :desk       | :moon       => "The pencils keep drifting off."
  :desk       | :boat       => "Candidates may not leave until high tide."
  :desk       | :drum       => "Every full stop is heard in the next county."
  :desk       | :whale      => "The inkwell goes off every few minutes."
  :desk       | :goose      => "It has already eaten the ruler."
  :desk       | :carousel   => "A cleverer child's answers go by once a minute."
  :desk       | :brass_band => "The tuba offers to hold the ink."
  :desk       | :cake       => "Both elbows sink in as far as the jam."
  :clock      | :moon       => "There are two weeks to go."
  :clock      | :boat       => "It is eight bells, and taking on water."
  :clock      | :drum       => "It is rushing."
  :clock      | :whale      => "It only comes up for the hours."
  :clock      | :goose      => "It is a quarter past honk."
  :clock      | :carousel   => "It is ten to the spotted horse."
  :clock      | :brass_band => "They keep going back to the chorus."
  :clock      | :cake       => "Three slices remain."
  :blackboard | :moon       => "The hard ones are on the far side."
  :blackboard | :boat       => "Question four is below the waterline."
  :blackboard | :drum       => "Each is asked after a long roll."
  :blackboard | :whale      => "It dives, taking the algebra with it."
  :blackboard | :goose      => "It will not hold still to be read."
  :blackboard | :carousel   => "Any that are missed come round again."
  :blackboard | :brass_band => "Part two has marched off to the park."
  :blackboard | :cake       => "They all say: how old are you now?"
  :exam_paper | :moon       => "Outside, the sea goes out for good."
  :exam_paper | :boat       => "Several sailors fall out, and are asked to hush."
  :exam_paper | :drum       => "The answer to everything is boom."
  :exam_paper | :whale      => "Candidates must write on both sides."
  :exam_paper | :goose      => "Nobody has ever turned it over before."
  :exam_paper | :carousel   => "The horses paddle politely in the air."
  :exam_paper | :brass_band => "They play on, upside down, for full marks."
  :exam_paper | :cake       => "At last, a subject with some layers to it."
  :examiner   | :moon       => "All the inkwells rise as it passes."
  :examiner   | :boat       => "It runs aground on a satchel."
  :examiner   | :drum       => "It has never once crept up on anybody."
  :examiner   | :whale      => "It confiscates the front row."
  :examiner   | :goose      => "No one has ever been better suited to the job."
  :examiner   | :carousel   => "It has eyes in the back of all its horses."
  :examiner   | :brass_band => "It calls for silence, in B flat."
  :examiner   | :cake       => "It grows thinner with every desk it passes."
  _           | _           => none
}

fn waking(cakes: Int) -> Text {
  match cakes {
    0 => "There is no cake. The sleeper wakes with a feeling that someone forgot."
    1 => "Then everybody sings, and the sleeper wakes with crumbs on the pillow."
    else => "With {cakes} cakes to blow out, the sleeper wakes {cakes} years older."
  }
}
