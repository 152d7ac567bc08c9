# Notes

## Open questions
1. **Should the lists warn of a fresh unmasking that a writer has chosen to cross out?** Say E1 unmasks Shadow as Ada, E2 disproves that, E3 states it afresh, and a fact in E4 ticks E1's. The form says that E3's will be crossed out too, and doesn't tick it. A viewer who skips E1 still keeps E3's, so the lists warn of it until it's ticked as well. The alternative is to warn only of repeats.

## Rules that must always hold
Who may see and do what:
- A **visitor** can only join or sign in.
- A **viewer** sees the list of episodes, the airing orders, their own checklist and their own guide. Anyone who joins is a viewer.
- A **writer** also sees the whole story. Only writers change episodes, characters, facts and airing orders.
- An **admin** is a writer who also manages accounts. Nobody else sees an email address or gives a role.
- Nobody sees or changes my checklist but me, not even an admin.
- Checking episodes off, unchecking them or choosing an order leaves my other ticks as they were.

What my guide shows:
- No entry or search result depends on an episode that I haven't checked off.
- A character whom I haven't met looks just like one who doesn't exist.
- Everyone I've met has one entry, with every fact about them that I've seen. Only a belief that I've seen disproved is crossed out.
- Two identities stay separate until I've seen their reveal, and then they're one entry.
- A belief that I've seen disproved never returns as fact, whatever I watch next. Nor does an unmasking that I've seen replaced. That goes for a search card's excerpt and counts too.
- Once I've seen an unmasking disproved, no episode before the disproof ever gives it to me as fact again, whichever way round it's entered.
- Whatever I've seen crossed out stays crossed out, whatever I watch next.
- Two people whom I haven't seen unmasked as anyone never share an entry.

What writers may save:
- Every fact belongs to one episode that exists, and is about characters who exist.
- Nobody is unmasked as themselves.
- A fact only disproves a belief that comes before it in the story, and is about the same character. A correction that crossed from one name to another would hint that they're one person.
- No two episodes have the same season and number.
- No airing order is added or renamed to a name that another has.

## Other rules
- The story's order is by season, then number, then the order in which an episode's facts were written.
- Every episode's number and title is on every checklist. Entries and searches never use the title of one that isn't checked off.
- I meet a character, with their name and portrait, once I've checked off an episode that has a fact about them.
- A joined entry goes by the name of the one behind the mask, and either name's address opens it.
- An unmasking can be disproved too. The entries then come apart, and both show it crossed out.
- A mask has one face. An unmasking disproves every earlier unmasking of that character as someone else, ticked or not, and like any disproof it still counts if it's disproved in its turn. A repeat as the same person disproves nothing. One person may have several masks, and a mask behind a mask joins all three names.
- A fact that disproves an unmasking, by a tick or as a new face, also disproves every other unmasking of the same two names, either way round, that comes before that fact in the story, even one that was stated afresh. That counts once I've checked off the episodes of both the fact and the unmasking that it ticks or replaces. "Disproved in" names the fact's episode, once.
- An unmasking disproves only beliefs about its mask. To disprove one about the face takes a second fact.
- If I see a correction before the belief that it disproves, it reads as a plain fact. The belief later arrives already crossed out.
- A skipped correction crosses out nothing. If C disproves B and B disproved A, a viewer who skipped B has A crossed out only if C disproves it too. The form ticks A along with B, however long the chain is, and the writers' lists warn if it's left out, unless C brings back the face that B replaced. They don't warn if A's own episode or C's disproves it anyway.
- A belief that was right after all stays crossed out, and the twist states it afresh.
- Unchecking an episode takes back its disproofs.
- Two unmaskings of the same two names, either way round, are repeats unless the first was disproved in between, and then the second is fresh. The form ticks repeats together. The lists warn of any unmasking that a fact crosses out, if a viewer who skips the ticked or replaced one would keep it.
- The form doesn't tick by itself, and the lists don't warn of, an unmasking whose tick would cross out a fresh one that the fact otherwise leaves alone. A writer may still tick it. A fact doesn't leave one alone if it crosses that out anyway, or if that's in the chain behind a belief that it ticks.
- The form lists the unmaskings that a fact will cross out, and the writers' lists show each tie on both facts, however many there are. Wherever either quotes an unmasking, it says who was unmasked as whom.
- An episode or a character can't be deleted while it has facts, and nor can a belief while a fact has it ticked. The tie to a replaced or repeated unmasking isn't a tick, so it never stops an edit, a move or a deletion.
- The writers' list of episodes counts a fact as a twist if it disproves another, ticked or not.
- No two characters have the same name. Names of characters and of airing orders are compared without their case or the spaces around them.
- Two airing orders that were saved with one name can each still be arranged, renamed apart or deleted.
- A search finds the entries that have all of its words (up to 20), whatever their case or accents, with matching names first. It finds a disproved belief too, and shows it crossed out.
- A space or punctuation of any language ends a word in a search. Symbols such as + and emoji don't. In a search with no letter or digit, only a space or an apostrophe does, so "???" can be found.
- "Seen all up to here" checks off every episode that my list showed down to that one. Its Undo unchecks just those that weren't checked off already.
- An airing order only arranges the checklist. Once it's been rearranged, a new episode goes at its end.
- An episode's recap opens once I've checked it off, and crosses out whatever my other episodes disprove.
- Escape, or a click outside a writer's dialog, asks before it discards a change. Cancel doesn't ask.
- The sample show only loads while there are no episodes or characters. It leaves out an airing order whose name is taken.
