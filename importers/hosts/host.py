from stet_names import Change, Changes, Names, RowRange


def rows(start, count):
    return RowRange(start=start, count=count)


with Names() as names:
    for row, name in enumerate("abc"):
        change = names.insert(name)
        assert change.removed is None
        assert (change.added.start, change.added.count) == (row, 1)
        assert type(change.added.start) is int and type(change.added.count) is int

    assert names.filter("b") == Changes(removed=[rows(0, 1), rows(2, 1)], added=[])
    assert names.clear_filter() == Changes(removed=[], added=[rows(0, 1), rows(2, 1)])
    assert names.clear() == Change(removed=rows(0, 3), added=None)
    assert names.clear() == Change(removed=None, added=None)
