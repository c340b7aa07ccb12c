import /src/crew { regulars }
import /src/roster { read_night }

const good = read_night(
  "3 greta:blackboard>boat,whale>boat,goose>drum fergus:desk>boat,clock>goose wendell ines pim"
)

expect score(good.order, 2) == 0

// It takes two scrapes, and never three.
expect score(good.order, 3) == 1

// One scrape settles the first night, and only two orders fit it.
expect 0 < score(regulars([:ines, :pim, :bram, :odile]), 2) < hopeless

// This has no carousel or band, and three flats are never painted.
expect score(regulars([:odile, :bram]), 2) > hopeless
