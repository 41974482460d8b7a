# Notes

## Open questions
- **What are "her required whole minutes"?** They could be a number that she chooses, or the walk at
  her pace. Both are honored: the staff's walking time is scaled by her pace and rounded up, and is
  never less than the minimum that she chose.
- **Can she walk through a train from one section to another?** It's assumed that she can't. She
  changes coaches on the platform, at a stop that's long enough for it.
- **What is a "gain"?** Only minutes of arrival at her destination. Fewer changes just break a tie.

## Rules that must always hold
1. I'm never offered a change with less time than I need between those platforms.
2. I'm only told to leave a train where my own section still stops and lets people off.
3. A plan that still works is only replaced if I'd arrive earlier by more than my threshold.
4. If trains can still get me there, I have a plan, and a fallback for each train that I could miss.
5. Nobody else sees or changes my journey. A relative whom I invite sees only my expected arrival,
   and only until I withdraw the invitation or the journey is removed.
6. Only staff change timetables, walking times, delays and templates.
