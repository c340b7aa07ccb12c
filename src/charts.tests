import ./crew { regulars }
import ./mystery { Scrape }

test "the habits are listed by painter" {
  expect habits(regulars([:bram, :ines, :odile])).lines() == [
    "  Bram   moon > cake         boat > drum",
    "  Ines   blackboard > whale  exam paper > boat  examiner > brass band",
    "  Odile  desk > boat         clock > moon",
  ]
}

test "only a scraped flat shows what's beneath" {
  evidence = Evidence {
    crew: regulars([:bram, :odile]),
    scenery: [:drum, :cake, :blackboard, :exam_paper, :examiner],
    scrapes: [Scrape { flat: :examiner, beneath: none }, Scrape { flat: :clock, beneath: :moon }],
  }

  expect flats(evidence).lines() == [
    "  Flat     1     2      3           4           5",
    "  Old      desk  clock  blackboard  exam paper  examiner",
    "  Beneath  ?     moon   ?           ?           canvas",
    "  New      drum  cake   blackboard  exam paper  examiner",
  ]
}

test "a replay shows who painted each coat" {
  expect replay(regulars([:ines, :pim, :bram, :odile])).lines() == [
    "  Old     desk      clock  blackboard  exam paper  examiner",
    "  Ines    .         .      whale       boat        brass band",
    "  Pim     carousel  .      .           moon        .",
    "  Bram    .         .      .           cake        .",
    "  Odile   .         moon   .           .           .",
    "  Result  carousel  moon   whale       cake        brass band",
  ]
}
