# Notes

## Open questions
1. **Should disproving an unmasking cross out its repeats by itself?** Say E1 and E2 both show that Shadow is Ada, and E3 disproves only E2's. A viewer who has seen E2 and E3, and then watches E1, sees the two joined again, which SPEC.md seems to forbid. It's left so because you ruled that a correction has to disprove each repeat. The form ticks them and the lists warn, but a writer can still save it. The same goes for a repeat that's entered the other way round, as "Ada is really Shadow": once Shadow is unmasked as Ben, that reads as a mask behind a mask, and joins all three. The alternative is to cross repeats out unticked, as a replaced face is, which would change guides to shows that are already saved.
2. **May an unmasking disprove a belief about the face?** "Comet is really Pip" can disprove a belief about Comet, but not "Pip can't fly". That takes a second fact, about Pip. Allowing it would give nothing away, since the unmasking names both.
3. **Should a mask with very many faces list fewer ties?** Each replaced unmasking lists every later one, as you asked, so the writers' page for a mask with 1,000 faces is refused. The alternative is to list the first few and a count.
4. **May two airing orders have the same name?** They can today, and a viewer can't tell them apart. Characters can't.
5. **Should one account's calls be limited?** They aren't, and anyone can join. One viewer who sends hundreds of searches at once didn't slow the others much, but can keep the server busy and use some hundreds of MB. `calls_per_tenant` in src/routes.stet would cap that, and also the devices of a class that shares an account.

## Rules that must always hold
Who may see and do what:
- A **visitor** can only join or sign in.
- A **viewer** sees the list of episodes, the airing orders, their own checklist and their own guide. Anyone who joins is a viewer.
- A **writer** also sees the whole story. Only writers change episodes, characters, facts and airing orders.
- An **admin** is a writer who also manages accounts. Nobody else sees an email address or gives a role.
- Nobody sees or changes my checklist but me, not even an admin.
- Checking episodes off, unchecking them or choosing an order leaves my other ticks as they were.

What my guide shows:
- No entry or search result depends on an episode that I haven't checked off.
- A character whom I haven't met looks just like one who doesn't exist.
- Everyone I've met has one entry, with every fact about them that I've seen. Only a belief that I've seen disproved is crossed out.
- Two identities stay separate until I've seen their reveal, and then they're one entry.
- A belief that I've seen disproved never returns as fact, whatever I watch next. Nor does an unmasking that I've seen replaced. That goes for a search card's excerpt and counts too.
- Two people whom I haven't seen unmasked as anyone never share an entry.

What writers may save:
- Every fact belongs to one episode that exists, and is about characters who exist.
- Nobody is unmasked as themselves.
- A fact only disproves a belief that comes before it in the story, and is about the same character. A correction that crossed from one name to another would hint that they're one person.
- No two episodes have the same season and number.

## Other rules
- The story's order is by season, then number, then the order in which an episode's facts were written.
- Every episode's number and title is on every checklist. Entries and searches never use the title of one that isn't checked off.
- I meet a character, with their name and portrait, once I've checked off an episode that has a fact about them.
- A joined entry goes by the name of the one behind the mask, and either name's address opens it.
- An unmasking can be disproved too. The entries then come apart, and both show it crossed out.
- A mask has one face. An unmasking disproves every earlier unmasking of that character as someone else, ticked or not, and like any disproof it still counts if it's disproved in its turn. A repeat as the same person disproves nothing. One person may have several masks, and a mask behind a mask joins all three names.
- If I see a correction before the belief that it disproves, it reads as a plain fact. The belief later arrives already crossed out.
- A skipped correction crosses out nothing. If C disproves B and B disproved A, a viewer who skipped B has A crossed out only if C disproves it too. The form ticks A along with B, however long the chain is, and the writers' lists warn if it's left out, unless C brings back the face that B replaced. They don't warn if A's own episode or C's disproves it anyway.
- A belief that was right after all stays crossed out, and the twist states it afresh.
- Unchecking an episode takes back its disproofs.
- A belief that several episodes repeat is entered once for each, and its correction has to disprove them all. Two unmaskings of the same two names, either way round, are repeats unless the first was corrected in between. The form ticks those together, and the lists warn if one is left out.
- An episode or a character can't be deleted while it has facts, and nor can a belief while a fact has it ticked. The tie between two unmaskings isn't a tick, so it never stops an edit, a move or a deletion.
- The writers' list of episodes counts a fact as a twist if it disproves another, ticked or not.
- No two characters have the same name.
- A search finds the entries that have all of its words (up to 20), whatever their case or accents, with matching names first. It finds a disproved belief too, and shows it crossed out.
- A space or punctuation of any language ends a word in a search. Symbols such as + and emoji don't. In a search with no letter or digit, only a space or an apostrophe does, so "???" can be found.
- "Seen all up to here" checks off every episode that my list showed down to that one. Its Undo unchecks just those that weren't checked off already.
- An airing order only arranges the checklist. Once it's been rearranged, a new episode goes at its end.
- An episode's recap opens once I've checked it off, and crosses out whatever my other episodes disprove.
- Escape, or a click outside a writer's dialog, asks before it discards a change. Cancel doesn't ask.
- The sample show only loads while there are no episodes or characters.
