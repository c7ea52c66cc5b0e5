# Head Counts

Head Counts is a web page for a field officer who is writing the narrative part of a relief assessment. You write ordinary sentences, and the page shows beside them which groups sit inside which, and which may overlap. It fills in remainders, flags counts that can't all be true, and answers "How many…?" with an honest range.

There's no server. The report is kept in your browser, and is sent nowhere.

## Starting it

You need Stet, and Node 22.15 or later. Run this in the project's folder, and open the address that it prints:

    stet run --watch

Stet's pages are experimental, and this one has been tried only in Chromium.

## Writing a report

Choose **Start from**, and then **A blank page**. Type this:

> We counted 420 people, of whom 230 were children; 60 of the children were under five, and 90 people had no shelter. How many people were children or had no shelter?

The page puts the 60 inside the 230, and works out that 190 were adults. It marks the 90 as a group that may overlap those. Press Enter after the question, and it becomes:

> It follows that between 230 and 320 people were children or had no shelter.

Now change the 60 to 260. The page flags it, since there can't be more children under five than children.

- You can also pick two groups from a list, and see both ends of their range drawn to scale.
- An inserted answer is checked again after every edit. If it no longer follows, the page offers to update it.
- Pick a row to see its working, such as "190 = 420 people − 230 children".
- A line that starts with `#` begins another site. `# All sites` begins a summary, which adds the sites up and checks the figures that you write in it.
- A heading may end with the date of the visit, as in `# South (4 March 2026)`.
- **What can I write?** lists the wordings that the page knows, and **Start from** has examples.

## What's proved, and what's only tested

The arithmetic is proved, starting from your sentences *as the page has read them*:

- A range that the page works out holds the true count, however the groups overlap. That assumes that your counts are right, and that a rough one is taken at its word.
- Households become people only by a household size that you stated, and the answer is then an estimate.
- A count that's larger than the count of a group it's found to be in is always flagged, though a rough one may first get its slack. Counts that are marked as clashing really can't all be true.
- A sum over several sites holds the true count, if the sites are all of the places and nobody is counted at two.

Figures are also whole numbers and never negative, since their types can hold nothing else.

Reading English is only tested. A misread sentence can give a wrong figure with no warning, so check that the structure says what you meant, and see [Still open](#still-open) for wordings to avoid. It's also only tested that ranges are as narrow as they can be, that subtler clashes are caught, that the right figure reaches the screen, and that saving and undo work. [The proofs in detail](#the-proofs-in-detail) has each claim and its limits.

## The rules

Where a wording could be meant either way, the page follows one rule, or leaves the count out and says so.

### Groups

- Children are under 18, women and men are adults, and infants are under one. "Over 60" includes those who are 60. Everyone is taken to be female or male.
- An age in weeks or days is a group like any other, and isn't known to be inside "infants".
- Any other two groups may overlap unless the report says otherwise, even "in tents" and "in the school". Few synonyms are known, so "homeless" isn't "had no shelter".
- A remainder is named by one noun, age band or condition, such as "adults" or "had shelter". Any other is "all others", and can't be picked for a question.
- When counts clash, any of them may be the wrong one. All are marked in the tree, and so is the count that a clashing share was taken of. No figure that rests on one is given, and none of them nests or parts two groups.

### Totals

A total is a count of plain people or households. "420 farmers" is a group, and leaves the total at 420 or more.

- "The affected population" and "the female population" are groups, and "the displaced population" is read as "displaced people" is. "A total of" adds nothing after a verb that says what was done to them, so "We treated a total of 40 people" counts those treated.

**An opening group can be the total.** If a site's very first count names displaced people or households, IDPs, refugees or returnees, and the site has no plain total in that unit, that count is the total: "The camp hosts 3,400 IDPs", "420 displaced people" or "IDPs: 3,400".

- A count that says it of them is always a group: "300 people were displaced", "are refugees", "300 people displaced" or "Displaced: 300".
- Any count that's read before it, in either unit, leaves it a group. Once it's the total, the first count in the other unit can be one too, if it names the same group. So "680 displaced households" can after "3,400 IDPs", and "30 refugee households" can't.
- It stays a group if the site also counts another such group, or hosts, other than as its part. Only "of whom", "of them", "including" and the like make a part, so a later "100 were returnees" leaves both as groups. So does a count of people outside it, such as "another 50".
- The other group may be in either unit, though the households of IDPs may be called displaced. Those who "lived with host families" aren't hosts.
- The count has to say no more than that, apart from the site's name. "420 displaced children" and "420 Sudanese refugees" are groups.
- Once it's the total, "the IDPs" means everyone, in a question too, and those surveyed are a part of it.

**"We surveyed 60 households"** (or "assessed") is a part if the site has another total of households, before or after it, or if an earlier sentence has any count or share of households. Otherwise it's the total.

- Counts in one sentence go together, so in "We surveyed 300 people in 60 households", another total or an earlier count in either unit makes parts of both.
- Once a survey has given the total, its verb means everyone, so "We surveyed 40 households" then clashes with the 60. A count in the same sentence isn't an earlier one, so "600 households were displaced; we surveyed 60 households" is still flagged.
- In the summary, those surveyed are a part if they would be at any site.
- What follows "and found that" is of those surveyed.
- A later sentence's "20 had no latrine" is of the whole site, as it is after "interviewed". Write "20 of them" for those surveyed. "60 households were surveyed" is always a group.

### Places

A place in the opening count is taken as the whole site, unless a second place is counted in the same way. Any words that say more make a group, as "outside the camp" and "in Kalma before the flood" do.

- "The school shelters 200 people" is read as "200 people live in the school" is, and so are "hosts", "houses", "holds", "has" and "is home to". A named settlement, as in "Kalma hosts 420 people", is the whole site wherever it comes, unless there's a second one or another total.
- Beside a building, tents, huts, shelters, houses and the like are a second place, just as "in the church" is. So "200 people live in the school. 150 people live in tents" gives at least 200. "150 of them" and "tents at the school" are inside the school, and a camp, a village or a block holds its tents.
- A place isn't the whole site if "another", "a further" or the like counts others after it, in the same sentence or the next. So "200 people live in the school and another 150 live in tents" gives at least 350. After a building's parts, as in "of whom 80 are children", it takes ", and", a semicolon or a new sentence to leave the building. After any other count, they're only apart from that one. If the place only opens its sentence, as in "In the school, there are 200 people", the later count is listed as not read.

### Households and people

- A household size has to be of all the households. "420 people in 80 households" doesn't state one, and nor do "the largest household size was 12" and "at least 5 people per household". People are never turned into households.
- A stated size isn't checked against the totals, as it's often a district's average.
- More households than people gets a note, when the least that the households can be is above the most that the people can be. It changes no figure.
- If all the groups in a question are of households, they're combined first and then turned into people. If one is of people, each is turned by itself. The range then ignores how the households overlap, and isn't capped by their total, so it's true but may be wide. With 230 children, no total of people and 80 households of 5, "children, no latrine or no stove" can reach 730.

**In "150 people in 30 households had no shelter",** both had no shelter, each in its own unit.

- The households are left out if only people can be so, as with "were injured", or if the people are of one kind, as in "50 boys in 30 households".
- The verb has to follow them. "We counted 150 people in 30 households without shelter" gives a total of people.

### Shares and rough counts

- A percentage stands for every count that rounds to it.
- "1 in 50" and "nine out of ten" are shares, but "6 out of 20" counts the twenty. An "all" or a "none" with an exception is left out, with a note.
- A share is kept as head counts, and not as a ratio. If its whole is uncertain, ranges are wide, and a clash between it and a count can be missed.

**Rough counts have slack.** A rough count or share keeps its figure, unless the site then has a clash. In that case each stands for the range within a tenth of its figure, rounded outward, and only a clash that remains is flagged. What rests on one is an estimate either way.

- "About", "around", "roughly" and "approximately" reach both ways, as do "some", "an estimated", "close to" and "or so". "Nearly" and "almost" reach only below.
- A clash in either unit loosens all of the site's rough figures, and its rows then show their ranges.
- "About 50%" is 45% to 55%. A percentage never loses its own rounding, so "about 2%" is still 1.5% to 2.5%.
- A household size has no slack at a site. Nor has a bare fraction, such as "half" or "1 in 5", though what rests on it is an estimate.

**A percentage in brackets is checked.** "230 (55%)" is read wherever "230" would be, and the percentage changes no figure. It gets a note if it fits none of the counted groups that hold the count, the total included.

- It fits if the count, over some size that the group may have, rounds to it. With no such group, there's no note.
- The note gives the true percentage where the sizes are exact. A count or a group that's in a clash isn't checked.
- The total, or the group that the sentence names, is as good as counted if it's known exactly, as the adults are in "95 (50%) of the adults".
- The bracket may come later in its phrase, as in "230 were children (55%)". It has to hold just a percentage, so "(55% of the total)" isn't checked, and nor is one after a verb that counts share. "(About 55%)" may be off by a tenth.

### Verbs that counts share

**A count with its own verb** takes no words from the next count, and lends it just its noun. So in "40 people still have no shelter and 90 are ill", the two groups may overlap, as they do without "still".

- That's so whatever adverb comes before the verb: one that ends in "-ly", or a listed one such as "also", "never", "often" or "later" (reading/words/adverbs.stet). "Still", "also", "now", "currently", "already" and "reportedly" add nothing, and any other makes a narrower group, as "recently arrived" is. After an earlier verb, as in "those who arrived recently had no food", such another stays with that one.
- Words that may only say who they are, as "injured in the fire" and "recently displaced by the flood" do, are no verb. So in "12 men injured in the fire and 15 women were treated", both were treated.

**"And 60 did not"** is read as if the left-out words were written, and so are "100 were not", "had not", "could not", and a "60 did" after "had no". The words are those said of the count just before. They may come from the sentence before, if that's just one count and its verb, and isn't under a colon.

- Otherwise the count is left out, with a note. That's so if the verbs don't match, if the earlier one has an "and" or an "or", if an earlier count's verb would do as well, or if both are negative, as in "20 had no latrine and 60 did not". It's so too for a bare "60 without" or "20 were both".

### Parts, "them" and "the rest"

**After a count with its own verb,** bare counts that follow a comma are its parts, whatever the numbers are: "40 people were injured, 25 men and 15 women".

- A bare count only says who, by a noun or an age. "100 in huts" and "12 missing" start no breakdown, and nor does a count with no verb after it, as in "We counted 40 injured people, 25 men". Use a colon for those.
- The parts end at a count that the words rule out, which is the whole site's. After a plain "230 were children", one such count makes the entire list the site's.
- After an item of a list, bare counts carry on the list, or are left out if its "and" has closed it. "Of whom 100 were refugees" opens a list, since it says who they were, and "of whom 40 were injured" doesn't.

**After counts that share a verb,** "them", "these" and "the injured" mean those counts together: "25 men and 15 women were injured. 30 of them needed surgery". Those together then have a row, with the later count inside it.

- "Of whom" does so only if the verb comes between. In "We treated 25 men and 15 women, of whom 3 fled", it means the women.
- A count's parts after a colon or "including" don't share a later verb.
- After a count with its own verb and then a list of its parts, "them" means that count. Otherwise these words go back to the last count that fits, even in "25 men were injured and 15 women were injured".
- If its sentence rules that count out, "the injured" means everyone who was injured, there and from then on: "10 children were injured. 7 of the injured were adults".

**In "Many were injured, including 12 children",** the 12 are injured children. If it isn't clear who such a group is, or a later sentence calls it "them", its parts are left out, with a note.

**"The rest"** leave out the counts just before them. That goes back over earlier sentences while those are all by age and sex, or all by something else.

### Openings

- An opening such as "In the school" or "In the tents" holds for its sentence. So do "Among children", "For children", "As for children" and "Regarding children".
- After any other opening that names people or households, such as "Apart from children" or even "With help from volunteers", the counts are left out as far as a semicolon, with a note. "According to the mothers", "Based on talks with residents" and "Women said" only give a source. An opening that names nobody, such as "For now", is ignored, unless it points back to a group.

**An opening that points back** is read as "Of these" if it says "this number" or "this group", or "that" for "this". After any other, the counts are left out as far as a semicolon, with a note, and so are the lines under its colon.

- That's any "Of the…" or "Among the…" that isn't read as a group, such as "Of the rest", "Of the latter" and "Among the cases". After "in", "within", "from" or "for", it takes a word such as "these", "latter", "group" or "the rest". "Among the findings", "concerns" or "needs" points to nobody.
- "Of the total" and "Of the population" mean everyone. So do "this total" and "that total" if the last sentence with a head count gave a total, or their own sentence did.

### Lists and lines

**In a sentence that states a count,** commas make a list too: "30 had no latrine, no access to safe water or no soap".

- Words that open as a remark does, such as "mostly women or children" and "leaving homes or farms", are no items.
- If the words before an "or" could be either, or have a number or an "and" of their own, the count is left out, with a note. Before an "and" they're taken as a remark, unless they say "no".

**In "injured men and women",** both are injured.

- After "or", an adjective is shared only by nouns of the same ages. It isn't shared in "ill people and children", or if it can't be true of each, as in "pregnant women and children".
- An age after the list is shared in "boys and girls under five", and not in "women and children under five".

**Lines under a colon** are read as if each came straight after it, and so is a bullet that's indented under another.

- Without bullets or indents, the list ends at a blank line or a full stop. The last of several labelled figures may have that full stop.
- Any other line break ends a sentence, unless the next line is in lower case and is no labelled figure, or the sentence is plainly unfinished, as after a comma or "of".

### Labels

**Labelled figures,** as in "Men: 80, women: 110" or "Under 5: 60; 5-17: 170", are each read as in a sentence of their own. None is a part of the one before. A dash or brackets may stand for the colons, as in "Men (80), women (110)".

- In brackets after a count, or after its colon, "including" or "of whom", each is a part of that count: "40 were injured (men: 25, women: 15)". An opening such as "Among children" or "In the school" holds for them all.
- **A comma alone makes no part.** In "Injured: 40, men: 25, women: 15" and "40 were injured, men: 25", the men and women are the whole site's. Use brackets if you mean the injured: "Injured: 40 (men: 25, women: 15)".
- A figure may have a noun, and a list of its own. In "Injured: 25 men, 15 women, missing: 12 children", the men and women are injured and the children are missing. A remark such as "by sex:", "as follows:" or "the worst cases:" is no label. Nor, after a count that has no label itself, are words with a noun first, a verb or a preposition, so the counts after "40 were injured, wounded in the fire:" are its parts.
- Before a count that only says who, "died", "without soap" and "measles" are labels even there, and so is any label after a semicolon. So "40 were injured, died: 3 children" counts all the children who died. In "40 people, mostly men, died: 25 men", that word is the 40's verb.
- A range after a label is a count, so "Women: 15-49" is 15 to 49 women. Write "aged" or "years" for an age.
- Before a bare figure, a label is read as it would be after it, so "Died: 3" is read and "No latrine: 20" is listed as not read.

**A label before counts that only say who,** by a noun or an age, is never thrown away. That's so at a site and in the summary, for a first or a later label, and for the lines under it. A label that names people, such as "Injured" or "Refugees", is their whole. Any other goes by these rules:

- **If it says something of them, it's said of each count.** "Vaccinated: 100 children" is "100 children were vaccinated", and so with "Not vaccinated", "Died", "No latrine", "Without soap", "Living in tents", "Female" and "Total treated". The page goes by the form of the words, by the verbs that it knows and by a few adjectives (reading/labels/sayings.stet). "Must be vaccinated" and "Expected" are listed as not read, as their sentences are.
- **A title adds nothing.** That's "Total", "Population", "Head count", "Breakdown", "Demographics", "By sex", "By age", "Findings", a date, or a lead-in such as "The figures are as follows", "Leaders said" or "The camp is crowded". All of its words have to be on a list (reading/labels/titles.stet), so "Casualties are as follows" is no title.
- **Nor does a site's name.** That's its whole heading, or the place that's taken for the whole site, and in the summary any site's heading.
- **After any other label, the counts are left out,** with a note that suggests a sentence. So it is with "Measles: 12 children", "Casualties: 25 men and 15 women" and "Block A: 20 women".
- The exception is a label whose first count is the first that's read at its site, and is of plain people or households. It's then a title, so "Kalma: 420 people, 80 households" gives the totals. So does an opening "Fever: 12 people". "Kalma: 420 IDPs" is left out unless Kalma is the heading, and the summary has no such exception.
- A label reaches to the end of its sentence, past a semicolon, or as far as the next label or its own closing bracket. If it follows a count, and its own counts are labelled or on lines below, they're left out, as under "40 were ill, died:". One label under another adds to it, as "Boys: 30" and "By sex" do under "Vaccinated:". Under "Health:", a "Vaccinated:" or an "Injured:" is read.
- A count that says more is read without the label, and so are its parts. So "Nutrition: 30 malnourished children" and "Health: 30 children had diarrhoea" are read, but "Measles: 12 young children" gives 12 young children in all. A share takes the label only if it says of whom, as in "Vaccinated: 40% of the children".

### What's left out

A count that's left out gets a note, or is listed under the report as not read, and changes no figure. Its parts are left out with it, and so is a later "of them" that would mean it.

**A number that wasn't read as a head count,** as in "12 latrines", "we spoke to 30 women" or "30 may be ill", is listed under the report. So is a head count in a heading, in a question that doesn't begin "How many", or in the name of a group, as in "80 households with 420 people". Dates and ages aren't, and nor is a number under ten that each member has, as in "12 women had two children".

**What's only recommended, awaited or doubted** is listed as not read.

- That's whatever follows a word such as "ensure", "recommend", "we must", "hope", "it is essential that", "so that", "until", "unless", "if" or "whether", and any "that all children be…". "We found that", "ensured that" and "until now" give facts.
- It reaches to a semicolon, a "but" or a "because", or else to the end of the sentence and the lines under its colon. An opening such as "Until all are vaccinated," ends at its comma, and so does a wish for a thing, such as "We recommend more tents,".
- After "asked" or "checked", an "if" or a "whether" reaches only to the next comma or colon. So "When asked if they had soap, 20 households had no soap" gives the 20. A comma doesn't end it before "or", or before the verb of a list, as in "whether 5 men, 7 women and 3 boys were ill". If the question has a count itself, even an "all", the finding needs its own noun and verb.
- The page goes by a list of such words (reading/doubts/wishes.stet), and not by the heading. Under "# Recommendations", a bare "All people have shelter" is a fact. A household size is used even in a wish.

**A count whose verb is hedged** is listed as not read, as with "must be vaccinated", "should receive food", "could have died", "nearly died", "rarely had food" and "denied having fever".

- The whole count goes, even in "30 were ill and must be treated", and so do those that share its verb.
- "No longer" before a verb is read as "do not", so "90 no longer have shelter" leaves the others with shelter.
- The page goes by a list of hedges (reading/words/hedges.stet), and by the verbs that it knows. With any other verb, as in "must leave" or "are no longer ill", the count is a group of its own. Other words leave the verb true, even in "previously had shelter".

**A share, an "all" or a "none" that doesn't say of whom** is left out if it opens its sentence, and the last sentence with a head count gave no total. The note suggests "of them". So "We screened 50 children. 40% were malnourished" gives no row.

- A share is the whole site's if no count in that sentence has a noun, as in "230 were children. 20% had no shelter". An "all" or a "none" isn't.
- It opens its sentence if it's the first count there, even after "Only" or "We found that". The counts after it go too, as far as one that has its own noun and verb.
- "Overall", "in total", "of the total", a place or a site's name says of whom. So do "everyone" and "nobody", which mean the whole site.
- A head count is a number of people or households, even one that wasn't read. Shares, questions and inserted answers are passed over, and the lines under a colon go with their sentence.

### Questions

A question begins "How many". What comes after "It follows that" is never evidence.

**In a question,** the commas of a list mean its closing "or" or "and".

- It's refused, with a way to reword it, if the list has no closing word or mixes the two. So are "were not ill, injured or pregnant" and "ill, injured or malnourished children".
- Just two adjectives share their noun, so "ill or pregnant women" are all women. "Who were" takes the rest of its list.

### Sites and headings

A heading of "All sites", "Summary", "Total" or "Overall", in any case and anywhere, begins the summary. It declares the sites to be separate places. Without one, or with no site beside it, every heading begins a site.

- Only headings as deep as the summary's begin sites, and a deeper one carries on its section. That goes for a site's own "## Summary" or "## Total" too. Text under no such heading, or under a second summary heading outside any section, is the summary's.
- If summary headings differ in depth, the shallowest that has a site beside it sets the depth. One may end with a colon.
- A section in which no count was read isn't a site, and has no tab. The summary names those that it adds and those that it skips.
- If two sites have the same name, whatever their case, dates or closing colons, nothing is added, and a note says why. They may be two visits to one place.

**A report's parts are no places.** The page can't know what's a place, so it goes by the heading. At the summary's depth, these never begin a site, in any case, with or without a colon or a plural:

- Introduction, Background, Context, Method, Methodology, Limitation and Annex are named as skipped. Their counts are neither added nor set against the sums, though a clash within one part is still flagged.
- The text under Executive summary, Overview, Key finding, Conclusion, Recommendation, Priority need, Health, Nutrition, Shelter, WASH, Food security, Protection and Education is the summary's. These don't make a summary by themselves.
- If that leaves no site, nothing is added, and every heading begins a section, as without a summary. A deeper summary heading inside such a part doesn't set the depth instead.
- It has to be the whole heading. "Annex A", "2. Methods" and "Health and nutrition" begin sites, and a place that's called "Shelter" needs a longer name.
- Any other section with counts is added. If it has no total in either unit, it gets a note that it's taken for a separate place, and that a deeper heading would prevent that. A total that follows from its counts, as from children and adults, will do. A topic that repeats the total is added with no note.

**Any heading may end with a date** in round brackets, including the summary's and those of a report's other parts. The date is no part of the name, and is never read as a count.

- It's written "4 March 2026", "4 Mar 2026" or "2026-03-04", in any case, and is shown as it was written. The first two may leave out the year. "Sept" will do for "Sep", and a heading's closing colon may come after the date.
- Anything else in brackets stays in the name, such as "(Zone 2)", "(4/3/2026)", "(4th March)" or "(4 Mar 26)". So does a date with nothing before it. "North (3rd March)" is therefore another site than "North (10 March)", and the two are added.
- A day that doesn't exist, such as "31 April" or "2026-13-01", is still the heading's date, and gets a note. "29 February" with no year is fine.
- A tab shows the name, and then the date. A deeper heading's date isn't its site's. A report of one section has no tabs.

### The summary

No count or size in the summary changes any figure, and nor does the order of the sites.

**Its rows** are the groups counted at any site. Each figure adds the sites' own ranges, lows to lows and highs to highs, and one estimated part makes it an estimate.

- A site that's silent on a group gives whatever its other counts allow. A row's working gives each site's part, and says which were silent.
- A row keeps to one unit, as a site's does. A site that counts only households gives "0 or more" to a row of people, even if it has a size. Ask a question to have them turned into people.
- A "none" or an "all" nests or parts rows only if it holds at every site. The rows follow the sites in the order of their names.
- A site whose total is its IDPs, or those in one place, gives everyone to that group.
- A clash at a site withholds just the sums that need a withheld figure, and the site is named.

**Questions** are worked out at each site and then added. It's enough that one site counted a group.

- "In all sites", "across both sites" and "in total" add nothing to a question or a count, and nor does "at the three sites".
- A question is taken at its word. "Of the injured" means all the injured, whichever of them the summary has just counted.
- Households become people at their own site's size. If a site needs a size and has none, the question is refused, naming it. A size in the summary isn't used, and gets a note. The answer ends "at each site's own household size".
- A site that counts only households, and is silent on the group, doesn't need a size. With one it gives at most the people in those households, and without one it has no upper limit.

**Counts in the summary** are checked against the sums and against each other.

- One that the sum can't meet is flagged with the difference. If the sum is exact and no site is named, the page offers to put it in, even for a share, though not for "everyone" or "the rest". Each count is set against its own sum, and not several at once.
- Rough figures, at a site or in the summary, get their slack before anything is flagged. The difference is between the figures as they're written.
- Shares and percentages in brackets are checked too. A percentage isn't, while its own count is flagged.
- A count of people is also set against the sites' households, as a question would be. A size is only an average, so each site's part that rests on one gets a tenth of slack, rounded outward, and a part that was counted gets none. An estimated 700 takes 630 to 770, and 780 is flagged, with no offer. Answers keep their figures.
- A count of a group that no site counted gets a note, even if it's an age or a sex. So does one whose sum is withheld, or needs a size.
- No place or group that opens the summary is taken for everyone. "720 people in Darfur" counts a group, which some site has to have named too.

**A sentence of the summary that names a site** may be about just that site. So may the lines under its colon, and a sentence under a deeper heading that names one.

- The name has to be the site's whole heading, with or without its date, as whole words, in any case. It adds nothing to the group that's counted. A sentence that names no site is about them all, even with "there".
- "In South (4 Mar)" is read just as "In South" is, if South has a date. The date may be written in any of the three ways, and isn't checked against the heading's. It has to be in brackets after the name, and a line break before its year ends the sentence.
- A count, a share or a percentage is fine if it fits the sum, or fits a named site's own figures, with the same slack. So "In South, 340 people had no shelter" passes if 340 is the sum, and a sentence that swaps North's count with South's passes too.
- Otherwise it's flagged, with the sum and the named sites' figures, and nothing is offered. The named sites aren't added together, so a true count for two of three sites is flagged. If one of those figures is withheld or needs a size, and none of the others fits, it's "Not checked".
- It isn't set against the summary's other counts.
- Where a count says only where they are, its percentage may also be of that group at all sites, as in "340 had no shelter, 250 (74%) of them in South".
- A name that's an ordinary word still names its site, but stays in the group where the count needs it, as in "had no water" beside "# Water". So does the "South" of "South Sudan".
- In "90 people had no shelter in North and 250 in South", or "another 250", both counts are of the same group.
- "North: 420" is read only as a part of a count above or before it. A share that says only where they are, as in "74% of them in South", isn't read. After "340 had no shelter", a new sentence needs "250 of them were in South", since a bare 250 counts all of South.
- Questions are about all sites, even under a site's name, and "in South" is a group in them. But one that names a site called just "Camp", "Town" or the like is refused, since it would be offered the sum.

**The table** sets the rows against the sites, with all sites last. Its copy is tab-separated, writes a range as "40 to 340", gives each row a name that stands alone, and marks estimates, withheld figures and rows that may overlap. A row is marked if it may overlap any above it. On a phone each row is a card.

If any site has a date, the table and its copy begin with a row called "Date". Its cell is empty for a site with no date, and for all sites, even if the summary has one. On a phone, its card lists just the dated sites.

## Still open

Most of these give a wrong figure, or a false flag, with no sign that anything was misread.

**Wordings that are misread**

- "40 people still missing and 90 are ill" puts the 40 inside the 90. Write "are still missing".
- "40 people (10 girls) recently arrived" takes the 40 for a total.
- "Displaced: 20 households" is left out as mixing units. Write "20 households were displaced".
- After "3,400 IDPs live in Kalma", the count in "Kalma: 1,800 children" is left out.
- After an inserted answer, "110 of them" means an earlier group, and not the answer's. Name the group.
- "60 children (under five)", "60 children, aged under five" and "30 women (pregnant)" lose the age or condition.
- "Of the 230 children under 5 120 were girls" loses the age and the 120. Put a comma between them.
- "30 women said their children were ill" and "whose husbands were injured" are taken to be said of the women.
- "The committee has 5 women" and "Each block has 100 people" are taken for all of the site's.
- "100 family tents", "3 child friendly spaces" and the tents of "40 were damaged" are counted as households or people.
- "A third child died" is read as a third of the children.
- "≥30", "Above 50", "Circa 40", "Est. 20" and "Virtually all" are read as exact. Write "at least" or "about".
- "40 ± 5", "12/50", "1.2m" and numbers with a non-breaking hyphen are read in part, or vanish.
- "30 were not seriously injured" makes all the others seriously injured, and "50 were killed and injured" makes all 50 both.
- "On Monday, 12 people arrived. On Tuesday, 12 people arrived" gives 12 in all.
- "12 people were ill. Another 12 people were ill" is flagged as impossible.
- "Last year we counted 100 children" is taken for today's figure.
- "In the camp" and "in the village" are taken for one place. Give each a heading.
- "12 of 50 children were malnourished" gives the site 50 children in all.
- After "We surveyed 60 households", "20 had no latrine" is of the whole site. Write "20 of them".
- A household size is used for all households after "Among female-headed households", "20 households had" or "Each kit is designed for". "12 at most" is used as 12, and "five and a half" as 5.
- "Women aged 15-49" has nobody under 18. Write "females aged 15-49".
- The severely and the moderately malnourished are allowed to overlap.

**Headings and the summary**

- "# Conclusions and recommendations", "# 3. Conclusion", "# Totals" and a bold `# **Background**` are added as sites, which can double the total.
- Sites that are deeper than the summary, as "## North" is beside "# Summary", aren't added.
- A site whose only count wasn't read, such as "We met 300 people", is skipped, and the sum is still offered as exact.
- After "In South we counted 300 people", "100 of them were children" is flagged, and Update makes it false. Name the site again.
- The sum is offered after "At one site", under a line that's just a site's name, for a question under "## South", and where a line breaks inside a site's date.
- Naming a site turns most checks off, so "In South we counted 300 people, of whom 340 had no shelter" passes if 340 is the sum.

**Clashes and ranges**

- After many stated overlaps, such as all the pairs of nine groups, even plainly impossible counts aren't flagged.
- Such a tangled report's ranges can be far too wide, and true counts that are added can widen them.
- A clash with a share of an uncertain whole is missed, as with 100 to 200 children, 90% of them girls, and 50 boys.
- One count of people stops a site's households from giving its total. With 80 households of 5 and 12 people ill, there are "at least 12".

**The page**

- Undo goes back only 200 steps, so a replaced report can be lost, though the page says that Undo can bring it back. Download it first.
- Sixty different "had no…" counts at one site take seconds.
- Every row of the summary is worked out at every site, so hundreds of groups that only one site each counts can take seconds.

## The proofs in detail

Below, the "true count" is the real number, provided that every statement that isn't marked as clashing is true (assessment/truth.stet). These limits apply throughout:

- A rough figure is taken at its word, unless it has been given slack. If "about 400" is really 410, a figure that rests on it may be off too.
- So is a fraction. Nobody can count "half of 85", so for such a report nothing is promised about figures that rest on that share, or about estimates.
- Each figure is proved where it's worked out. Carrying it to the right row or note, and to the screen, is only tested.
- No proof says that a call ends, or doesn't panic.

**Nothing is lost or invented on the way to the sums.** These are proved (`settle`, `Counts.new`, `Census`):

- Each statement goes with the people or with the households, as it was read or with its slack. Only a share that's flagged as impossible is set aside.
- Slack only widens a statement. A count's is a tenth, rounded outward (`Range.loosened`).
- Every fact that a sum can use follows from the statements that it cites.
- A count or an "all" is either flagged or kept in full, even if it's a repeat.
- A share is flagged, or kept as the head counts that it could stand for, to within a person (`Share.of_whole`). The ratio itself isn't kept.

These are only tested:

- Each head count in the text becomes a statement or gets a note.
- A sample, or those to whom something happened, aren't taken for everyone.
- A wish isn't taken for a fact, and what's left out changes no figure.
- Labelled figures mean the same on one line as on a line each.
- A label is said of the counts that only say who, or they get a note, unless it's a title.
- A count with its own verb takes none from the next.
- A whole is worked out before its share.
- Slack is given when it should be, reaches the right way, and is a tenth for a share too.

**Groups that may overlap are never simply added.** These are proved:

- A derived range holds the true count, however the groups overlap (`Census.figure`, `Counts.how_many`).
- A row is shown inside another only if it must be, by its words or by an undisputed "none", "all" or 0 (`outline_of`). The same goes for "Inside" and "Can't overlap" in a row's details (`relation`).
- The rows under one whole can be added up as far as the next that's marked "may overlap", since nobody can be in two of them. Their remainder is just the rest of the whole (`outline_of`, `lay_out`).
- Each group that was counted has one row (`outline_of`).
- No remainder is shown for a group that's found to be impossible, such as children who are adults (`outline_of`). Finding every such group is only tested.

That a range is as narrow as it can be is only tested, against every population of three people and on worked examples. In a very tangled report it may be wider. It's also only tested that groups *are* nested, or given one remainder, where they could be, and that the counts that "them" means together get a row.

**Households and people are never mixed without a stated household size, and the result is then labeled an estimate.** These are proved:

- A site has a size just when one was read there, and all that were read agree (`Counts.new`).
- If a question has a group that wasn't counted in the answer's unit, it's refused, or else answered in people by that size, as an estimate (`Counts.how_many`). Only such groups are turned into people (`Counts.query_for`).
- Households times their size is right to the nearest person (`HouseholdSize.people_in`).
- If those households really have that size on average, the estimate holds the true count. If no counts clash either, it isn't refused as too large, and their people's range is no wider than households times size (`Counts.estimate`).
- An estimate's sentence begins "It follows that an estimated" (`answer_sentence`).
- At a site, an inserted answer that used a size is out of date once it stops reading as an estimate (`is_current`). In the summary, that's only tested.

Telling a size from other numbers, and whether it's of all the households, is only tested. So are splitting a question into groups, telling which unit each was counted in (`Counts.is_in_unit`), the figures in an estimate's sentence, and the badge on the screen.

**Derived counts and bounds are whole numbers and never negative.** Every figure is a `Range` of `Count`s, and those types can hold nothing else. Wherever the compiler can't prove that, it's checked as the value is made.

**Impossible counts are flagged.** That the simplest kind is caught is proved, and so is that a clash is no false alarm:

- A count is always a clash if it's larger than the count of a group that its words are found to put it in, as with 250 girls and 230 children (`outgrown_wholes_are_flagged`). A rough count may first get its slack.
- Every clash gets a note (`findings_of`, `summary_findings_of`).
- The counts that a clash marks can't all be true, and no figure is worked out from one of them (`Census`, `Census.vouch_for`).
- A true report has no clash among its head counts. None of its rows' figures is withheld, unless a share is flagged as impossible (`settle`, `Census.new`, `row_for`).
- No figure rests on shares that are flagged as impossible together, such as 60% girls and 60% boys (`settle`).
- If a note says that there are more households than people, there are (`too_many_households`).

These are only tested:

- Every group that holds a count is found.
- Other clashes are caught, such as those among several counts, or with an "all" or a share. No more counts are marked than need be.
- Just those shares that no whole could have are flagged as impossible together (`impossible_shares`, `ShareClash.involves`). They're flagged even if their whole may be empty.
- Too many households always get their note, and a percentage in brackets is checked.

A clash that arises only because people can't be halved is missed, and so are those under [Still open](#still-open).

**A figure for all sites holds the true count,** if the sites that are added are all of the places, and nobody is counted at two. The page goes by the headings for that, so check the list of sites that the summary says it adds. These are proved:

- Sites are added unless two have the same name (`Tally`, `Tally.new`). Telling when two headings give the same name is only tested.
- Each site gives one part. The parts add lows to lows and highs to highs, in any order (`Tally.sum`, `Sum.range`, `order_changes_no_sum`).
- A sum holds the true count, even where a site never mentions the group (`Tally.sum`). So does an answer for which no households became people (`Tally.how_many`). What a group's words mean at each site, as where "IDPs" are everyone, is only tested.
- A site withholds its part of a row only if it has a clash or an impossible share (`Tally.sum`).
- Households become people only at their own site's stated size. The answer is then an estimate, as it is if any site's part is one (`Tally.how_many`, `Counts.part_of`).
- A count or a share that's true of all the sites together always fits their sum in its own unit (`compare`). A count of people may still be flagged against the sites' households.
- A count that was found to name a site is never offered the sum (`check_summary`). Finding the names is only tested.

The rest of the summary is only tested, partly on true reports of drawn sites:

- Which text is a site's, the summary's or skipped, and so that no count outside the sites changes a figure.
- The summary's tree and table, and that the order of the sites doesn't change the tree.
- Which questions are refused, which groups are turned into people, and the figure of such an estimate.
- Which sums are withheld, called silent or marked as rough.
- Which counts are flagged, with what difference and offer.

**Also only tested:** the order of the rows, the names of groups, the explanations, the question that's made from two picked groups, whether an inserted answer's figure is still right, saving and undo.

## The code

    stet test       # the page tests need Chromium
    stet prove
    stet release    # writes the site to site/dist

| In site/src | |
|-|-|
| counting/ | Groups, ranges and the ledger. A simplex solver proposes a sum of stated counts, and a small proved check accepts it only if it holds for every possible person. That sum is also the working that the page shows |
| reading/ | From text to statements (statements.stet), by the steps below |
| assessment/ | From statements to the tree, the answers and the notes. settling.stet gives slack, and sets aside the impossible shares that share_clashes.stet finds. tally.stet adds up the sites, summary.stet makes a tree of the sums, checks.stet sets the summary's counts against them, and sheet.stet makes the table. Its proofs/ has what only the tree's proof uses |
| draft.stet, selection.stet | The page's state |
| app.stet, views/ | What's drawn |
| testing/ | The reports, drawn populations and helpers that tests share |

| Step | In reading/ | |
|-|-|-|
| 1 | report/ | Cuts the report into sections, and takes dates, site names, sizes and bracketed percentages out of each sentence. Start at `read_sections` |
| 2 | words/ | Makes tokens, and folds each age and amount into one piece. It has the tests on words that every step shares |
| 3 | clauses/ | Cuts a sentence into clauses of one count each, and gives each the words that it leaves out |
| 4 | labels/ | Finds the labels, and carries them to their counts. labels.stet lists their kinds |
| 5 | phrases/ | Reads who is counted, and what's said of them |
| 6 | mentions/ | Finds a sentence's counts, and the groups that it names with none |
| 7 | doubts/ | Tells which counts are left out, and which take their parts with them |
| 8 | narrative/ | Finds each count's whole among the earlier ones, and makes its statement. `Narrative.read` runs steps 3 to 8 |
| 9 | rereading/ | Reads a section again where a later count changes what an earlier one means |
| | questions/ | Reads a question or an inserted answer, by steps 2 and 5 |

A module's tests are beside it. Those in reading/wordings/ each take one kind of English all the way to its rows, notes and answers.

It uses Stet's look, icons, tree view, data table, undo, tabs, menus, dialogs, toasts, tooltips and shortcuts. These parts were left:

- code_view's `CodeField` doesn't wrap lines, and has one kind of mark.
- data_table doesn't nest to any depth, so it draws the summary's table, and the figures are a tree.
- panes fill a parent of fixed size, while this page scrolls and stacks its columns on a phone.
- combobox is for long lists, and a site's groups fit a plain select.
