# Notes

## Rules that must always hold
1. My parcel is only given a compartment that is empty and working, and that it fits.
2. If I asked for a low door, I never get a high one.
3. My parcel never goes to another locker unless I said yes to that locker, in time. Silence isn't a yes.
4. No parcel is lost or in two places: it's at the depot, on one van or behind one door.
5. If a van leaves without my parcel, or brings it back, the depot is told why.
6. A parcel that joined my locker's line after mine isn't loaded into the room that mine needs.
7. What the worker has confirmed survives a crash, and so does every notice that follows from it.
