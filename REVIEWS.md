# Reviews

## 2027-01-08, at 79947a2
Three bugs were found. None loses saved data, or shows a viewer an episode that they haven't checked off.

### What was tried
- **On the built server:** 40 random shows, with 6,400 entries and their cards compared with a model written from NOTES.md. Searches in a dozen languages, odd names, and premieres from year 1 to 9999. A stranger and a viewer calling the writers' exports, a draft's id against a made-up one, and inviting an address that's in use. Six writers saving through a kill and a restart, with retries: each of 1,800 facts was saved once. A log that was cut short, which the store reports as it starts. Shows of 300 and 1,000 episodes, with long runs of repeats, corrections and faces.
- **On the page:** double clicks, a lost reply, Undo from another screen, half-typed names in the fact form, a fact that's moved while it's being edited, withdrawing and releasing again, a premiere in the hour that the clocks skip, and an entry on a phone.

### Bugs, worst first
**1. The fact form promises to cross out one unmasking, and saving crosses out the other.**
- Input: load the sample. In S1 E4, edit "Wins the kite race backward, by accident.", which is that episode's first fact. Change "About" to Captain Comet and "Unmasked as" to Pip Thistle, and save.
- Right answer: the form lists nothing to cross out. The edited fact keeps its place, so Comet's unmasking as Juniper comes after it. NOTES.md says "The form lists the unmaskings that a fact will cross out".
- What it did: the form said "A mask has one face, so this will cross out: S1 E4 Captain Comet is really Juniper". After the save, that one stood, and the edited fact was crossed out. A viewer of S1 E4 had "Juniper, also known as Captain Comet", the opposite of what the writer was told. The form also offered that later fact as "an earlier belief", and ticking it got the save refused.

**2. A belief that's corrected in every episode makes its character's page in the writers' room unusable.**
- Input: one character, and a fact in each episode ("Has 1 badges.", "Has 2 badges." and so on) that disproves all those before it. That takes one click an episode, since the form ticks the whole chain. Then open that character in the writers' room.
- Right answer: the page opens. The show has under 200 facts, entered as NOTES.md asks. README.md speaks of 300 episodes and 10,000 facts, and warns only of masks.
- What it did: `facts/about` sent 2.6 MB at 52 episodes, 16 MB at 100 and 87 MB at 180. From 181 on it was refused with 507, for the request's memory limit. The page, tried at 200, said only "Something went wrong.", and it's the only place to rename the character or change their portrait. One belief that's repeated in 150 episodes, with each copy ticked by a correction that's repeated in the next 150, was refused too. The episodes' pages and the viewers' entries still opened.

**3. A search doesn't find a disproved unmasking by its two names.**
- Input: load the sample, check off only S1 E4 and S2 E2, and search for "comet juniper".
- Right answer: Juniper's card and Pip Thistle's. Both entries show "Captain Comet is really Juniper!", crossed out. NOTES.md says that a search "finds the entries that have all of its words", and "finds a disproved belief too".
- What it did: "Nothing in the episodes you've seen matches “comet juniper”."

### For the owner to decide
README.md or NOTES.md names each of these. All were tried.
1. **A disproved belief comes back as fact from an episode that's watched late, if a copy of it isn't ticked** (open question 1 in NOTES.md). This matters most, since SPEC.md's last rule forbids it, and writers are expected to repeat facts. In the sample, add "Has no family at all." about Bolt to S1 E4. A viewer of S1 E2 and S2 E1 who searches for "family" gets "Not true: Has no family at all." Once they check off S1 E4, the card quotes it as fact, and the entry has it under "What you know", just above his forty-one sisters. The writer gets no warning in the form or the lists, and ticking one copy in the form doesn't tick the other. Should a word-for-word copy fall with the rest, or at least get a warning?
2. **A viewer can see an unmasking denied, and keep the joined entry.** E1 and E2 both unmask Shadow as Ada, and E3's denial ticks only E2's. A viewer of E1 and E3 still has one entry, with the unmasking and its denial both as facts. The writers' list warns of it. Is a warning enough?
3. **A true shortcut through two masks crosses out a true unmasking.** In the sample, add a later episode that unmasks Mister Whisper as Mayor Marzipan, which is so. "Mister Whisper is really Madame Midnight!" then goes under "Not true after all". Should a face that's further down the same chain count as another face?
4. **Renumbering an episode can swap a mask's face, and nothing asks first.** E1 unmasks Hood as Ada, and E3 as Ben. Renumber E1 as E9, and a viewer of both has Ada back as fact, with Ben crossed out.
5. **A mask with 1,000 faces** sends a viewer 39 MB for its entry. The writers' page for it is refused, as README.md says, and so is the whole preview after those episodes, which it doesn't say.
