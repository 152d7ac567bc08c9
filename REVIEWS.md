# Reviews

## 2027-01-08, at 79947a2
Three bugs were found. None loses saved data, or shows a viewer an episode that they haven't checked off.

### What was tried
- **On the built server:** 40 random shows, with 6,400 entries and their cards compared with a model written from NOTES.md. Searches in a dozen languages, odd names, and premieres from year 1 to 9999. A stranger and a viewer calling the writers' exports, a draft's id against a made-up one, and inviting an address that's in use. Six writers saving through a kill and a restart, with retries: each of 1,800 facts was saved once. A log that was cut short, which the store reports as it starts. Shows of 300 and 1,000 episodes, with long runs of repeats, corrections and faces.
- **On the page:** double clicks, a lost reply, Undo from another screen, half-typed names in the fact form, a fact that's moved while it's being edited, withdrawing and releasing again, a premiere in the hour that the clocks skip, and an entry on a phone.

### Bugs, worst first
**1. The fact form promises to cross out one unmasking, and saving crosses out the other.**
- Input: load the sample. In S1 E4, edit "Wins the kite race backward, by accident.", which is that episode's first fact. Change "About" to Captain Comet and "Unmasked as" to Pip Thistle, and save.
- Right answer: the form lists nothing to cross out. The edited fact keeps its place, so Comet's unmasking as Juniper comes after it. NOTES.md says "The form lists the unmaskings that a fact will cross out".
- What it did: the form said "A mask has one face, so this will cross out: S1 E4 Captain Comet is really Juniper". After the save, that one stood, and the edited fact was crossed out. A viewer of S1 E4 had "Juniper, also known as Captain Comet", the opposite of what the writer was told. The form also offered that later fact as "an earlier belief", and ticking it got the save refused.

**2. A belief that's corrected in every episode makes its character's page in the writers' room unusable.**
- Input: one character, and a fact in each episode ("Has 1 badges.", "Has 2 badges." and so on) that disproves all those before it. That takes one click an episode, since the form ticks the whole chain. Then open that character in the writers' room.
- Right answer: the page opens. The show has under 200 facts, entered as NOTES.md asks. README.md speaks of 300 episodes and 10,000 facts, and warns only of masks.
- What it did: `facts/about` sent 2.6 MB at 52 episodes, 16 MB at 100 and 87 MB at 180. From 181 on it was refused with 507, for the request's memory limit. The page, tried at 200, said only "Something went wrong.", and it's the only place to rename the character or change their portrait. One belief that's repeated in 150 episodes, with each copy ticked by a correction that's repeated in the next 150, was refused too. The episodes' pages and the viewers' entries still opened.

**3. A search doesn't find a disproved unmasking by its two names.**
- Input: load the sample, check off only S1 E4 and S2 E2, and search for "comet juniper".
- Right answer: Juniper's card and Pip Thistle's. Both entries show "Captain Comet is really Juniper!", crossed out. NOTES.md says that a search "finds the entries that have all of its words", and "finds a disproved belief too".
- What it did: "Nothing in the episodes you've seen matches “comet juniper”."

### For the owner to decide
README.md or NOTES.md names each of these. All were tried.
1. **A disproved belief comes back as fact from an episode that's watched late, if a copy of it isn't ticked** (open question 1 in NOTES.md). This matters most, since SPEC.md's last rule forbids it, and writers are expected to repeat facts. In the sample, add "Has no family at all." about Bolt to S1 E4. A viewer of S1 E2 and S2 E1 who searches for "family" gets "Not true: Has no family at all." Once they check off S1 E4, the card quotes it as fact, and the entry has it under "What you know", just above his forty-one sisters. The writer gets no warning in the form or the lists, and ticking one copy in the form doesn't tick the other. Should a word-for-word copy fall with the rest, or at least get a warning?
2. **A viewer can see an unmasking denied, and keep the joined entry.** E1 and E2 both unmask Shadow as Ada, and E3's denial ticks only E2's. A viewer of E1 and E3 still has one entry, with the unmasking and its denial both as facts. The writers' list warns of it. Is a warning enough?
3. **A true shortcut through two masks crosses out a true unmasking.** In the sample, add a later episode that unmasks Mister Whisper as Mayor Marzipan, which is so. "Mister Whisper is really Madame Midnight!" then goes under "Not true after all". Should a face that's further down the same chain count as another face?
4. **Renumbering an episode can swap a mask's face, and nothing asks first.** E1 unmasks Hood as Ada, and E3 as Ben. Renumber E1 as E9, and a viewer of both has Ada back as fact, with Ben crossed out.
5. **A mask with 1,000 faces** sends a viewer 39 MB for its entry. The writers' page for it is refused, as README.md says, and so is the whole preview after those episodes, which it doesn't say.

## 2027-01-08, at fb0026a
A second review of the same code, which looked where the one above didn't. Three small bugs were found. None loses saved data, or shows a viewer an episode that they haven't checked off. The bugs above are still open.

### What was tried
- **Accounts:** joining with a wrong code, a short password or an invited address, a withdrawn invitation's link, missing and odd mail settings, and two admins demoting each other at once. A writer who's demoted, disabled or signed out with a form open, and what the next person at that browser can see.
- **In Chromium, some of it on a slow or dead connection:** two writers in one fact or one air date, Escape in stacked dialogs, quick drags in an airing order, checks made offline, Undo with two catch-ups pending, double clicks on rows that move, the preview's slider, and nine tabs at once.
- **Running it:** a release started on data from before premieres (538aa77), going back to that release, two servers on one folder, and DATA_THERE with no data. Each did as README.md says.
- **Size:** 300 episodes, 1,500 characters, 10,000 facts and 40 airing orders. The slowest screen was the airing orders, at 7 s. A search stayed under 0.3 s with 300 open guides, and while one viewer kept 200 calls open.
- **Not tried:** out/backup, since `stet deploy docker` couldn't run with this copy of Stet.

### Bugs, worst first
**1. A correction that's about the face gets a warning that no edit of it can heed.**
- Input: load the sample. In S2 E4, add "Only borrowed the helmet." about Pip Thistle, and tick "Captain Comet is really Pip Thistle" (S2 E2), which had replaced Comet's unmasking as Juniper (S1 E4).
- Right answer: the Juniper unmasking is ticked too, or the writer is told how to cross it out. NOTES.md says "The form ticks A along with B, however long the chain is". It also says that a fact only disproves a belief about the same character, and doesn't say which rule gives way.
- What it did: the form neither ticked nor offered it. The list then warned "Viewers who skip ahead to this will still believe “Hides the famous cape in a kite bag.”", but the edit form had no box for that, and the server refused the tick when it was sent directly. A viewer of S2 E4 and S1 E4 had "Juniper, also known as Captain Comet". A second fact, about Comet, cleared the warning, but nothing on the page suggests one.

**2. When two writers choose different characters for one fact, the form shows an id in place of the name.**
- Input: load the sample. Two writers open "The helmet comes off at the very top of the lighthouse." in S2 E2. One changes "Unmasked as" to Rusty and saves. The other changes it to Bolt and saves.
- Right answer: "This changed to “Rusty” while you were editing.", so that the writer knows what they're choosing between. A clash over the wording quotes the other's words.
- What it did: "This changed to “95e61d9248acdd373cd2e4fc” while you were editing.", above "Keep mine" and "Use theirs". The form doesn't name Rusty, so the writer can overrule who's behind the mask without having seen the other's choice. "About" does the same.

**3. On a slow connection, the arrow keys in "Where you watch" save the wrong airing order.**
- Input: load the sample and open "My episodes" in Chromium, with 300 ms of latency. With the focus on "Where you watch" and its list closed, press Down three times, 200 ms apart.
- Right answer: Japan, as it is with no latency.
- What it did: it ended on Brazil, and the checklist went into Brazil's order, with no message. While a choice was being saved, the field went back to showing "The story's order".

### For the owner to decide
Both were tried.
1. **A withdrawn episode looks just like one that was never out, but viewers read what's put in it.** NOTES.md allows this. In the sample, a viewer checks off S1 E1 and a writer withdraws it. Its page then says "Draft" and "No premiere", as a new episode's does. Move a secret from an unreleased finale into "S1 E1 (draft)": nothing asks first, and the viewer has it at once. The only warning went to whoever withdrew the episode. Should the writers' room mark an episode that has been out, and ask before such a move? That needn't say whether anyone has kept it.
2. **The form never takes back a tick that it added.** The box stays visibly ticked, but the writer didn't tick it. Should it go when its reason does?
   - In the sample's S1 E5, add "Likes toast." about Rusty. Tick "Borrowed the lantern to read by." by mistake, untick it, and save. "Stole the lighthouse's lantern." stays ticked, so a viewer of S1 E1 and S1 E5 is told that S1 E5 disproved it, which gives away the twist of S1 E4.
   - In S2 E4, add a fact about Captain Comet. Tick his unmasking as Pip Thistle, and only then set "Unmasked as" to Juniper. S1 E4's unmasking as Juniper stays ticked, though it isn't if the face is chosen first. A viewer of both episodes reads that "Captain Comet is really Juniper!" was disproved in S2 E4, the episode that confirms it.
