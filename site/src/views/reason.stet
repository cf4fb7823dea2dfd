// A broken rule as an item of a list, with its code and what would go wrong.
import ../rules/rulebook { Rule }

pub view Reason(rule: Rule, words: Str) {
  <li><span class="rule-code">{rule.code}</span><span><b>"{rule.title}. "</b>{words}</span></li>
}
