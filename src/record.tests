// The tests of merging are in record_tests/, a file for each subject. They can't see a record's
// fields, so they read its articles by this.
pub fn articles_in(record: Record) -> List<Article> { record.articles }
