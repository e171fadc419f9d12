equal-steps: no layout works: flights 'Bottom' and 'Top' disagree.

On its own, each could have:

Flight  Steps  Range of rise
Bottom      6  170 to ~173.333
Top         8  179.375 to 181.875
            9  160 to ~161.667

They have no rise in common.
Try --remedies.
