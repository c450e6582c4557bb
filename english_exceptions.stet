// English words that Porter's rules don't bring to their base's stem.
part of stemmer

// The common verb forms and plurals that the English table misses, for `Stemmer.with_exceptions`.
// It's a plain list, so a caller can add pairs or take them out.
//
// It leaves out a form that's commonly another word too, such as "left", "saw", "found", "rose",
// "leaves" or "lives", and one that gets its base's stem from the English table anyway. It takes
// "analyses", "calves", "halves" and "shelves" as plurals, though they can be verbs.
pub fn english_exceptions() -> List<Exception> {
  var pairs = List<Exception>()
  for line in verb_forms.lines() + noun_forms.lines() {
    words = line.words().list()
    base = words.first() else continue
    pairs += words[1..].map(form => Exception { form, base })
  }

  pairs
}

// Each line is a base, and then its forms. Some, such as "tried" and "goes", are regular, but the
// table doesn't give them their base's stem.
const verb_forms: Str = """
  add added adding
  arise arose arisen
  awake awoke awoken
  be am is are was were been
  beat beaten
  become became
  begin began begun
  bite bitten
  bleed bled
  blow blew blown
  break broken
  breed bred
  bring brought
  build built
  burn burnt
  buy bought
  catch caught
  choose chose chosen
  cling clung
  come came
  creep crept
  cry cries cried
  deal dealt
  die dies died dying
  dig dug
  do does did done
  draw drew drawn
  dream dreamt
  drink drank
  drive drove driven
  dry dries dried
  dwell dwelt
  eat ate eaten
  fall fallen
  fight fought
  flee fled
  fling flung
  fly flies flew flown
  forbid forbade forbidden
  foresee foresaw foreseen
  forget forgot forgotten
  forgive forgave forgiven
  freeze froze frozen
  fry fries fried
  get got gotten
  give gave given
  go goes went gone
  grow grew grown
  hang hung
  have has had
  hear heard
  hide hid hidden
  hold held
  keep kept
  kneel knelt
  know knew known
  lay laid
  lead led
  leap leapt
  learn learnt
  lie lies lied lying lain
  lose lost
  make made
  mean meant
  meet met
  mislead misled
  mistake mistook mistaken
  misunderstand misunderstood
  overcome overcame
  oversee oversaw overseen
  overtake overtook overtaken
  overthrow overthrew overthrown
  pay paid
  ply plies plied
  prove proven
  pry pries pried
  rebuild rebuilt
  repay repaid
  rewrite rewrote rewritten
  ride rode ridden
  ring rang
  rise risen
  run ran
  say said
  see seen
  seek sought
  sell sold
  send sent
  sew sewn
  shake shook shaken
  shine shone
  show shown
  shrink shrank shrunk
  shy shies shied
  sing sang sung
  sink sank sunk
  sit sat
  slay slain
  sleep slept
  slide slid
  sow sown
  speak spoken
  speed sped
  spend spent
  spill spilt
  spin spun
  spring sprang sprung
  spy spies spied
  stand stood
  steal stolen
  stick stuck
  sting stung
  stink stank stunk
  stride strode
  strike struck
  strive strove striven
  swear swore sworn
  sweep swept
  swell swollen
  swim swam swum
  swing swung
  take took taken
  teach taught
  tear tore torn
  tell told
  throw threw thrown
  tie ties tied tying
  tread trod trodden
  try tries tried
  undergo underwent undergone
  understand understood
  undertake undertook undertaken
  undo undid undone
  uphold upheld
  wake woke woken
  wear wore worn
  weave wove woven
  weep wept
  win won
  withdraw withdrew withdrawn
  withhold withheld
  withstand withstood
  wring wrung
  write wrote written
  """

// A form such as "womens" is a possessive that's typed with no apostrophe. Without its own pair, it
// would stay at "women" while "women" moves to "woman".
const noun_forms: Str = """
  alumnus alumni
  analysis analyses
  appendix appendices
  bacterium bacteria
  businessman businessmen businessmens
  cactus cacti
  calf calves
  chairman chairmen chairmens
  child children childrens
  corpus corpora
  crisis crises
  criterion criteria
  curriculum curricula
  elf elves
  fireman firemen firemens
  fisherman fishermen fishermens
  foot feet
  fungus fungi
  gentleman gentlemen gentlemens
  genus genera
  goose geese
  grandchild grandchildren grandchildrens
  half halves
  hoof hooves
  housewife housewives
  hypothesis hypotheses
  index indices
  knife knives
  loaf loaves
  locus loci
  louse lice
  man men mens
  matrix matrices
  memorandum memoranda
  midwife midwives
  millennium millennia
  mouse mice
  nucleus nuclei
  oasis oases
  ox oxen
  parenthesis parentheses
  phenomenon phenomena
  policeman policemen policemens
  radius radii
  salesman salesmen salesmens
  scarf scarves
  self selves
  shelf shelves
  sky skies
  spectrum spectra
  spokesman spokesmen spokesmens
  stimulus stimuli
  stratum strata
  syllabus syllabi
  synopsis synopses
  thesis theses
  thief thieves
  tooth teeth
  vertex vertices
  vortex vortices
  wife wives
  wolf wolves
  woman women womens
  """
