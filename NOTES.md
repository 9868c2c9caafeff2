# Notes
## Open questions about the spec
- **Which loop prevention do the hospital's switches run?** This assumes one spanning tree for all
  networks (802.1D, or RSTP), which is the kind that can choose a backup that lacks a network.
  Switches that run a tree for each network (PVST+, MSTP) may idle other links.
- **What breaks a tie between equal priorities?** Real switches compare MAC addresses, which a
  drawing doesn't have. Here the name that sorts first wins, so give different priorities wherever
  the real choice matters.
- **Where does a network reach from?** Each network has one source, such as its gateway or server,
  which the administrator chooses.

## Rules that must always hold
1. A network crosses a cable only when both ports allow it, and the cable is neither cut nor idle.
2. The active links never form a loop.
3. The same priorities always choose the same links, whatever order things were drawn in.
4. A backup link that lacks a needed network is never counted as protection.
5. Everyone who is cut off from a network is shown as stranded, and nobody else is.
6. My drawing is never lost or overwritten without my being told.
