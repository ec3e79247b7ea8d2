use stet_names::{Change, Changes, Names, RowRange};

fn rows(start: usize, count: usize) -> RowRange {
    RowRange { start, count }
}

fn main() {
    let mut names = Names::new().unwrap();
    for (row, name) in ["a", "b", "c"].into_iter().enumerate() {
        let change = names.insert(name).unwrap();
        assert_eq!(change, Change { removed: None, added: Some(rows(row, 1)) });
    }

    let others = vec![rows(0, 1), rows(2, 1)];
    assert_eq!(names.filter("b").unwrap(), Changes { removed: others.clone(), added: vec![] });
    assert_eq!(names.clear_filter().unwrap(), Changes { removed: vec![], added: others });
    assert_eq!(names.clear().unwrap(), Change { removed: Some(rows(0, 3)), added: None });
    assert_eq!(names.clear().unwrap(), Change { removed: None, added: None });
}
