# Notes

## Open questions
None.

## Rules that must always hold
Who may see and do what:
- A **visitor** can only join or sign in.
- A **viewer** sees the list of episodes that are out, the airing orders, their own checklist and their own guide. Anyone who joins is a viewer.
- A **writer** also sees the whole story. Only writers change episodes, premieres, characters, facts, airing orders and air dates.
- An **admin** is a writer who also manages accounts. Nobody else sees an email address or gives a role.
- Nobody sees or changes my checklist but me, not even an admin.
- Checking episodes off, unchecking them or choosing an order leaves my other ticks as they were.

Drafts and air dates:
- Outside the writers' room, nothing that I'm sent depends on a draft that I haven't checked off, not even on whether it exists. That goes for a writer too, and for lists, counts and refusals.
- No premiere, withdrawal or air date changes my ticks, entries, searches or recaps.
- An air date never lets a draft out, or hints at one.
- No fact moves from a draft to where a viewer might read it unless the writer agrees. The one exception is an episode that was withdrawn before withdrawals were recorded.
- Writers never learn whether anyone has kept a withdrawn episode.
- "Seen all up to here" never checks off an episode that hasn't aired in my order.

What my guide shows:
- No entry or search result depends on an episode that I haven't checked off.
- A character whom I haven't met looks just like one who doesn't exist.
- Everyone I've met has one entry, with every fact about them that I've seen. Only a belief that I've seen disproved is crossed out.
- Two identities stay separate until I've seen their reveal, and then they're one entry.
- A belief that I've seen disproved never returns as fact, whatever I watch next. Nor does an unmasking that I've seen replaced. That goes for a search card's excerpt and counts too.
- Once I've seen a belief disproved, no episode before the disproof ever gives me a copy of it as fact.
- Once I've seen an unmasking disproved, no episode before the disproof ever gives it to me as fact again, whichever way round it's entered.
- Whatever I've seen crossed out stays crossed out, whatever I watch next.
- Two people whom I haven't seen unmasked as anyone never share an entry.
- An entry names the episode of each of its facts, and of each disproof, once its lists are opened.
- A card's counts are the numbers of lines in its entry.

What writers may save:
- Every fact belongs to one episode that exists, and is about characters who exist.
- Nobody is unmasked as themselves.
- A fact only disproves a belief that comes before it in the story, and is about the same character. A correction that crossed from one name to another would hint that they're one person.
- No two episodes have the same season and number.
- No airing order is added or renamed to a name that another has.
- No saved fact is merged or lost because another says the same.

## Other rules
- The story's order is by season, then number, then the order in which an episode's facts were written.
- An episode is out from its premiere, by the server's clock. Before that, or with no premiere, it's a draft. A new one has none unless its writer gives one, and episodes may come out in any order.
- The sample's episodes, and those that were saved before there were premieres, are out with no date. They can be withdrawn like any other.
- Clearing or postponing a premiere that has passed withdraws the episode. Whoever has checked it off keeps it, with any later edits, until they uncheck it. They aren't told that it was withdrawn.
- The page asks before a change releases or withdraws an episode at once, or moves a fact from a draft, withdrawn or not, into another episode that's out or withdrawn. Adding an episode with a premiere that has passed counts as releasing it. The server decides when to ask, and saves nothing until the writer has agreed.
- In the writers' room, drafts are marked, and are edited and arranged like any episode. The preview steps through them whatever the air dates, and says when it includes one.
- A draft that has ever been out is marked "Withdrawn" instead, until it's out again, and its page says that viewers may have kept it. Postponing a premiere that hasn't passed doesn't count.
- Times are entered and shown in the reader's own time zone, which each form names.
- In each airing order, an episode airs with its premiere, at a time of its own, or isn't scheduled. That stays with it through any move or renaming. The story's order has no air dates.
- Setting an air date for "all below it" covers the episodes that the writer's list showed, drafts included. One that's added later airs with its premiere.
- An episode that's out, but hasn't aired in my order and isn't checked off, is listed under "Not on here yet", in the order's sequence, with any air date and with its title folded away. It's never up next, and isn't in my total. I can check it off by itself, and it then takes its usual place.
- My checklist says that I'm caught up once I've seen everything on it outside "Not on here yet".
- The number and title of every episode that's out is on every checklist. Entries and searches never use the title of one that isn't checked off.
- I meet a character, with their name and portrait, once I've checked off an episode that has a fact about them.
- A joined entry goes by the name of the one behind the mask, and either name's address opens it.
- An entry says a repeated fact once, in the preview too. Facts share a line if they're about the same character, have the same wording, and unmask that character as the same person or not at all. Wording is compared as names are. So the two names of a joined entry each keep their own line, and so does an unmasking that's entered the other way round.
- That line has the wording and the place of the first copy that I've seen, in the story's order. Under it go the copies' episodes, each once, in the story's order. With more than three, it shows three and "and 2 more" (or however many), which opens the rest in place.
- Crossed-out copies share a line in the same way, but never with one that still stands. Their episodes follow one "It seemed so in". "Disproved in" names each episode that disproves any of them, once, in the story's order, and is never folded away.
- A search looks through every copy. Recaps, and the writers' lists and form, have each copy by itself.
- A fact that ticks a belief also disproves every copy of it that comes before that fact in the story. Copies are facts that would share a line. That counts once I've checked off the episodes of both the fact and the copy that it ticks. A later copy is stated afresh, and stands.
- An unmasking can be disproved too. The entries then come apart, and both show it crossed out.
- A mask has one face. An unmasking disproves every earlier unmasking of that character as someone else, ticked or not, and like any disproof it still counts if it's disproved in its turn. A repeat as the same person disproves nothing. One person may have several masks, and a mask behind a mask joins all three names.
- A fact that disproves an unmasking, by a tick or as a new face, also disproves every other unmasking of the same two names, either way round, that comes before that fact in the story, even one that was stated afresh. That counts once I've checked off the episodes of both the fact and the unmasking that it ticks or replaces. "Disproved in" names the fact's episode, once.
- An unmasking disproves only beliefs about its mask. To disprove one about the face takes a second fact.
- If I see a correction before the belief that it disproves, it reads as a plain fact. The belief later arrives already crossed out.
- A skipped correction crosses out nothing. If C disproves B and B disproved A, a viewer who skipped B has A crossed out only if C disproves it too. The form ticks A along with B, however long the chain is, if A is about C's character, and the writers' lists warn if it's left out, unless C brings back the face that B replaced. They don't warn if A's own episode or C's disproves it anyway.
- A tick that the form added goes when no tick of the writer's own calls for it any more, after an untick or a change of field. It comes back if the field is changed back. A tick that the writer made, or that's already saved, stays until they untick it. The form only adds ticks when a box is ticked, so one that the writer unticks stays off until then.
- A belief that was right after all stays crossed out, and the twist states it afresh.
- Unchecking an episode takes back its disproofs.
- Two copies of a belief, or two unmaskings of the same two names, either way round, are repeats unless the first was disproved in between, and then the second is fresh. The form ticks repeats together. The lists warn of any copy or unmasking that a fact crosses out, if a viewer who skips the ticked or replaced one would keep it. That goes for a fresh one too.
- The form doesn't tick by itself, and the lists don't warn of, a copy or an unmasking whose tick would cross out a fresh one that the fact otherwise leaves alone. A writer may still tick it. A fact doesn't leave one alone if it crosses that out anyway, or if that's in the chain behind a belief that it ticks.
- An edit keeps a fact's place, and a fact that's new to an episode goes at its end. The form offers, and promises to cross out, only facts that will come before it. A box that's ticked stays until it's unticked.
- The form lists the unmaskings that a fact will cross out, and the copies of a belief that it ticks, if there's more than one. The writers' lists show each tie on both facts, however many there are. Wherever either quotes an unmasking, it says who was unmasked as whom.
- An episode or a character can't be deleted while it has facts, and nor can a belief while a fact has it ticked. The tie to a copy, or to a replaced or repeated unmasking, isn't a tick, so it never stops an edit, a move or a deletion.
- The writers' list of episodes counts a fact as a twist if it disproves another, ticked or not.
- No two characters have the same name. Names of characters and of airing orders are compared without their case or the spaces around them.
- Two airing orders that were saved with one name can each still be arranged, renamed apart or deleted.
- A search finds the entries that have all of its words (up to 20), whatever their case or accents, with matching names first. It finds a disproved belief too, and shows it crossed out.
- The two names of any unmasking in an entry count among that fact's words in a search. They don't become the entry's own names.
- A space or punctuation of any language ends a word in a search. Symbols such as + and emoji don't. In a search with no letter or digit, only a space or an apostrophe does, so "???" can be found.
- "Seen all up to here" checks off every episode that my list showed down to that one, apart from any that by then hasn't aired in my order. If one has since been withdrawn or deleted, it checks off none. Its Undo unchecks just those that weren't checked off already.
- An airing order only arranges the checklist, and says what has aired. Once it's been rearranged, even by moving a draft, a new episode goes at its end.
- An episode's recap opens once I've checked it off, and crosses out whatever my other episodes disprove.
- Escape, or a click outside a writer's dialog, asks before it discards a change. Cancel doesn't ask.
- The sample show only loads while there are no episodes or characters. It leaves out an airing order whose name is taken.
