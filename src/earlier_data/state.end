
3195759582 27173 51 2 4735
