# Notes

## Open questions about the spec
- **Does soup have to be proven on the way back too?** We say yes, since a bowl may be sent back. So a table whose only way back spills is unsuitable for soup.
- **Does a pass with soup count for an empty tray?** We say yes: the robot got through.
- **Does an earlier pass survive a failed drive over the same aisle?** We say no. Nobody knows yet where the drive failed, so all of it has to pass again, and other tables may lose their approval until it does.
- **Where can a trial drive begin and end?** We say at any place, so a crossing of aisles is entered as a waiting spot.

## Rules that must always hold
1. A table is approved only when every aisle and turn to it and back has passed in that direction.
2. A pass with an empty tray never approves soup.
3. Moving furniture withdraws the results for the aisles it touches, and no others. A drive from before the move can't bring them back.
4. No robot is sent where the last drive failed.
5. A failure leads to shorter drives until the trouble is found, and the proposals end with every table either approved or shown to have no way.
6. Only a restaurant's own people see it, and only its installers say what has passed.
7. A report that was accepted is never lost.
