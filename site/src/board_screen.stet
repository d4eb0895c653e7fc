// Every topic, and how far its answer has been carried.
import extra/data_table { FilterOption, Query }
import ../../src/board { TopicSummary }
import ../../src/topics { Stage }
import ./layout { Shell }
import ./question_parts { WaitBadge }
import ./topic_screen { StageBadge }
import ./wording { stage_title }

view BoardScreen(
  edit search: Text = "",
  edit filter: Text = "",
  edit sort: Text = "",
  edit page: Int = 1,
  edit page_size: Int = 25,
) at "/topics" in Shell {
  live query = Query {
    search: @search,
    filter: @filter,
    sort: @sort,
    page: @page,
    page_size: @page_size,
  }

  live found = await Server.board.page(Query {
    search: @search,
    filter: @filter,
    sort: @sort,
    page: @page,
    page_size: @page_size,
  })

  live stages =
    Stage.all.map(stage => FilterOption { value: stage.name, label: stage_title(stage) })
  live columns = [
    data_table.column("title", "Topic", cell_class: "wrap"),
    data_table.column("stage", "Stage", sortable: false, options: @stages),
    data_table.column("heard", "Heard in", has_data: false),
    data_table.column("longest_wait", "Longest wait"),
  ]
  live table = data_table.table(
    @found.rows,
    topic => topic.id,
    @columns,
    @query,
    default_sort: "-longest_wait",
    server_total: @found.total,
    is_loading: @found.query != @query,
    on.query: (@search, @filter, @sort, @page, @page_size) = value.parts(),
  )

  <title>"The board"</title>
  <header>
    <hgroup>
      <h1>"The board"</h1>
      <p>"A topic stays open until every village that asked has heard its answer."</p>
    </hgroup>
  </header>
  <data_table.DataTable table={@table} label="Topics" empty="No questions have been grouped yet.">
    view cell(topic, field) {
      match field {
        "stage" => <StageBadge stage={topic.stage}/>
        "heard" => <HeardCount topic={topic}/>
        "longest_wait" => if topic.longest_wait is some(days) { <WaitBadge days={days}/> }
        else => <TopicName topic={topic}/>
      }
    }
  </data_table.DataTable>
}

pub view TopicName(topic: TopicSummary) {
  <div class="two-lines">
    <a href="/topics/{topic.id}" dir="auto">{topic.title}</a>
    if not topic.waiting.is_empty() { <small>"Owed to {topic.waiting.join(", ")}"</small> }
  </div>
}

view HeardCount(topic: TopicSummary) {
  live heard = topic.village_count - topic.waiting.size

  <span class="heard-count">
    <progress aria-hidden="true" value={@heard} max={max(1, topic.village_count)}></progress>
    "{@heard} of {topic.village_count}"
  </span>
}
