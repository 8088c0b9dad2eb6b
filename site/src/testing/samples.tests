// Work as earlier versions of the page kept it.

// The page kept this before it had marks, or recorded the posts. Its third post had been dragged to
// (900, 700), and it was paused once 900 tiles had landed.
pub const kept_before_marks: Str = embed "kept_before_marks.json"

// A finished floor, in the form that visitors' browsers already hold.
pub fn finished_work() -> Text {
  `{"scene":{"engine":{"ledger":{"picture":[],"loads":[],"floor":[`
    + List.filled_by(1818, i => "{i * 7 % 1818}").join(",")
    + `]},"train":["prying",[]],"worked":0,"strained_ms":0},"spells":[{"from":0,"pattern":`
    + `{"swing":{"aim":{"x":745,"y":713},"petals":6,"depth":70,"curl":30},"spread":1.2,`
    + `"on_point":false}},{"from":928,"pattern":{"swing":{"aim":{"x":300,"y":600},"petals":4,`
    + `"depth":0,"curl":0},"spread":3,"on_point":true}}],"fingerprint":4099741869.535463,`
    + `"journeys":[{"from":{"x":897,"y":775},"rank":5,"thrown_ms":900000,"lands_ms":901275}],`
    + `"now_ms":960000,"pried_ms":895000,"site":{"x":1100,"y":100},"route":{"stops":[`
    + `{"at":{"x":1040,"y":320},"way":{"x":0,"y":1}},{"at":{"x":341,"y":476},"way":{"x":0,"y":1}},`
    + `{"at":{"x":611,"y":483},"way":{"x":0,"y":1}},{"at":{"x":485,"y":671},"way":{"x":0,"y":1}}],`
    + `"coil":{"middle":{"x":745,"y":697},"entry":-4.3}},"bearings":[],"sweep":33},`
    + `"tuning":{"tie":{"kind":"simple","girth":"stout"},"knots":2,"slime":4,"posts":{"places":`
    + `[{"x":370,"y":455},{"x":580,"y":500},{"x":520,"y":665}]}},"pace":"slow",`
    + `"has_been_tuned":true}`
}
